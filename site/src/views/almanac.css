section { position: relative; gap: 0.3rem; padding-block: 0 0.4rem }
.leaf { margin: 0; padding: 0 }
.sheet { max-height: 17rem; --background: var(--card) }
.sheet :global(td) { padding-block: 0.15rem }

.caption { font-size: 0.78rem; color: var(--muted-foreground) }

@media (min-width: 36rem) {
  .caption { position: absolute; top: 1.1rem; right: 0.9rem }
}
