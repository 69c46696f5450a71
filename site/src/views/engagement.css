#commission { display: grid; grid-template-columns: repeat(auto-fit, minmax(min(19rem, 100%), 1fr)); gap: 0.4rem 1.5rem; margin-bottom: 0.75rem; padding-block: 0.5rem; border-color: var(--gold); font-size: 0.85rem; line-height: 1.3 }
h2 { font-size: 1.1rem }
.terms { font-style: italic; color: var(--muted-foreground) }
header, .errands { display: flex; flex-wrap: wrap; align-items: center; gap: 0.35rem }
.facts { margin-right: auto }
small { font-size: 0.72rem; color: var(--muted-foreground) }

/* It has room for its longest list of names, so that a slider doesn't move under the pointer. */
.spoilers { min-height: 3lh }
.threat { color: var(--scorn) }

@media (min-width: 90rem) {
  .spoilers { min-height: 2lh }
}
