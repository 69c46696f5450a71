button { flex: auto }
button:enabled { border: 1px solid var(--gold); color: var(--gold) }
.excuse { flex-basis: 100%; font-size: 0.75rem; color: var(--muted-foreground) }
