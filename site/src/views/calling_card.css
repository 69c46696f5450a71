section { border-color: var(--gold); font-size: 0.85rem }
header { display: flex; align-items: center; justify-content: space-between }

h3 { font: 0.72rem var(--font-sans); color: var(--muted-foreground) }
ul { margin: 0; padding-left: 1rem }
li { margin: 0 }

/* These match the lines that the ballroom draws. */
.idols, li.idol, .gift { color: var(--gold) }
.facts dt.admirers { color: #8fe3ff }
li.inferior { color: var(--scorn) }

.cravings :global(button) { margin-right: 0.5rem }
