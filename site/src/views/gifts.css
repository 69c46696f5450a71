.offer-gift { display: grid; text-align: center }
button:enabled { border: 1px solid var(--gold); color: var(--gold) }
small { color: var(--muted-foreground) }
