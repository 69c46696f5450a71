header, .rival p { display: flex; align-items: center; justify-content: space-between; gap: 0.2rem }
small, .demand, .rival span { font-size: 0.75rem; color: var(--muted-foreground) }

.bare { padding: 0.7rem; border: 1px dashed var(--border); border-radius: 10px; color: var(--muted-foreground) }

.offer { padding: 0.25rem 0.5rem 0.4rem; border-radius: 10px; background: #272046 }
.stock { margin-left: auto; white-space: nowrap }
.demand { margin: 0.2rem 0 }
.demand b { color: var(--gold); white-space: nowrap }
