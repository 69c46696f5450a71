.help { width: 38rem }
h2 { margin-bottom: 0.5rem; font-size: 1.7rem; outline: none }
h3 { margin-bottom: 0.3rem; font-size: 1.3rem; color: var(--gold) }
dl { display: grid; grid-template-columns: auto 1fr; align-items: baseline; gap: 0.6rem 1rem; margin: 1rem 0 }
dt { font: italic 1.1rem var(--font-heading); color: var(--gold) }
dd { margin: 0 }
