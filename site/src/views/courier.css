button { flex: auto }
button:enabled { border: 1px solid var(--gold); color: var(--gold) }
small { color: var(--muted-foreground) }
.excuse { flex-basis: 100%; font-size: 0.75rem }

#burst > small { font-size: 0.75rem }
#burst ul { display: grid; gap: 0.4rem; margin: 0.4rem 0 0; padding: 0 }
#burst li { display: flex; flex-wrap: wrap; align-items: center; gap: 0 0.6rem; margin: 0; padding: 0.3rem 0.5rem 0.4rem; border-radius: 10px; background: #272046 }
#burst b { flex-basis: 100%; font-weight: 500 }

#amends { display: grid; text-align: center }
