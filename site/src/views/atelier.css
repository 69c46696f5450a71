.fitting { position: relative; margin: -0.8rem -0.8rem 0 }
.fitting :global(canvas) { border-radius: 13px 13px 0 0 }
.fitting h2 { position: absolute; inset: 0.7rem auto auto 0.8rem; width: min-content; font-style: italic; line-height: 1.05 }

fieldset { display: grid; grid-template-columns: repeat(3, 1fr); gap: 4px; margin: 0; padding: 0; border: 0 }
fieldset.soaps { grid-template-columns: repeat(4, auto) }
.soaps .choice { padding-inline: 0.3rem; font-size: 0.74rem }
legend { margin: 0 0 2px; padding: 0; font-size: 0.72rem; font-weight: 400; color: var(--muted-foreground) }

.choice { min-height: 1.75rem; gap: 3px; padding: 0; border: 1px solid var(--border); border-radius: 1rem; background: #2b2450; font-size: 0.8rem }
.choice :global(svg) { width: 0.7rem; height: 0.7rem }
.choice.locked { border-style: dashed; background: none; color: var(--muted-foreground) }
.choice:hover { background: #382f66 }
.choice[aria-pressed=true] { border-color: var(--gold); background: #443772; color: var(--foreground) }
