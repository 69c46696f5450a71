.dial { display: grid; grid-template-columns: 3.1rem minmax(0, 1fr) 3.3rem; align-items: center; gap: 0 0.4rem }
span { font-size: 0.8rem; color: var(--muted-foreground) }
.dial :global(input) { width: 100%; min-width: 0; min-height: 1.75rem; margin: 0 }
input[inputmode] { padding: 0 0.4rem; text-align: right }
small { grid-column: 1 / -1; color: var(--scorn) }
