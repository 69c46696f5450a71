form { display: flex; flex-direction: column; gap: 0.35rem; padding-top: 0.6rem; border-top: 1px solid var(--border) }
p { min-height: 2.3rem; font-size: 0.8rem; color: var(--muted-foreground) }
button { width: 100% }
button:enabled { border: 1px solid var(--gold); color: var(--gold) }
