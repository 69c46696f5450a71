button { display: inline-flex; align-items: center; gap: 0.35rem; width: auto; vertical-align: middle; padding: 0; font: 1.05rem var(--font-heading); white-space: nowrap; cursor: pointer }
button:hover span { text-decoration: underline }
canvas { width: 1.6rem; height: 1.9rem }
