section { position: relative; gap: 0.3rem; padding-block: 0 0.4rem }
.leaf { margin: 0; padding: 0 }
.sheet { max-height: 17rem; --background: var(--card) }
.sheet :global(td) { padding-block: 0.15rem }

.chart { position: relative }

/* The view shifts it left by its share of the way across, which keeps it within the chart. */
#wave { position: absolute; padding: 0.1rem 0.6rem; border-radius: 1rem; background: #fff6e0; color: #2a1c05; font: 1rem var(--font-heading); white-space: nowrap; pointer-events: none }

.caption { font-size: 0.78rem; color: var(--muted-foreground) }

@media (min-width: 36rem) {
  .caption { position: absolute; top: 1.1rem; right: 0.9rem }
}
