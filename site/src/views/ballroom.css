.toolbar { display: flex; flex-wrap: wrap; align-items: center; justify-content: space-between; gap: 0.3rem 0.6rem }

.finder { flex: 1 1 6rem; max-width: 12rem }
.pointing { cursor: pointer }

#legend { display: flex; justify-content: center; flex-wrap: wrap; gap: 0 0.7rem; font-size: 0.78rem; color: var(--muted-foreground) }
#legend em { font: italic 1.05rem / 1.17rem var(--font-heading); color: var(--gold) }
#legend b { color: #fff3cf }

.hall { position: relative; container-type: inline-size; overflow: hidden; border-radius: 10px }
.hall canvas { width: 100cqw; aspect-ratio: 900 / 570 }

/* The zoom buttons would hide some of the clerks, and this corner is empty. */
.hall :global(:has(> button[aria-label="Zoom in"])) { inset: 0.4rem auto auto 0.4rem; flex-direction: column; scale: 0.8; transform-origin: 0 0 }

.skip { position: absolute; top: 0.6rem; right: 0.6rem }
