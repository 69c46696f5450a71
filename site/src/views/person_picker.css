span, small { white-space: nowrap }
small { margin-left: auto; padding-left: 0.5rem; color: var(--muted-foreground) }
