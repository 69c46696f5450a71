details { margin: 0 0 0.75rem; padding: 0; border: 0; scroll-margin-top: 8rem }
summary { display: flex; flex-wrap: wrap; align-items: center; gap: 0 0.7rem; padding: 0 }
summary h2 { display: flex; align-items: center; gap: 0.4rem }
summary small { font-weight: 400; color: var(--muted-foreground) }

/* Where they don't all fit, the next letter shows at the edge, to be swiped to. */
.tray { display: flex; gap: 0.75rem; margin: 0; padding: 0.4rem 2px 0.2rem; overflow-x: auto; scroll-snap-type: x proximity }

.letter {
  position: relative;
  display: flex;
  flex: 1 0 min(21rem, 86%);
  flex-direction: column;
  gap: 0.3rem;
  max-width: 36rem;
  padding: 0.7rem 0.9rem 0.6rem;
  border-radius: 2px;
  outline: 1px solid #b9975b88;
  outline-offset: -5px;
  background: linear-gradient(#fbf5e6 49%, #efe5cd 50%, #fbf5e6 54%);
  color: var(--foreground);
  font: 0.85rem / 1.25 Georgia, "Liberation Serif", serif;
  scroll-snap-align: start;
  --foreground: #2a2118;
  --muted-foreground: #65563f;
}

.seal { position: absolute; top: 0.6rem; right: 0.7rem; display: grid; place-items: center; width: 2.3rem; height: 2.3rem; border-radius: 48% 52% 45% 55%; box-shadow: inset 0 0 0 3px #0003, 0 1px 2px #0008; color: #fffc; rotate: 12deg }
.wish { padding-right: 2.6rem; font: italic 1.05rem / 1.2 var(--font-heading) }
.lack, .reply { color: #8c1d2c }
.signature { margin-top: auto; font: italic 1.05rem / 1 var(--font-heading); text-align: right }
.facts { flex-wrap: wrap; justify-content: start; gap: 0 1rem; padding-top: 0.2rem; border-top: 1px solid #b9975b88 }
.facts div { display: flex; align-items: baseline; gap: 0.3rem }

footer { display: flex; flex-wrap: wrap; align-items: center; gap: 0.2rem 0.35rem; font-family: var(--font-sans) }
footer :global(button) { border: 1px solid #65563f; background: none; color: inherit }
footer :global(button:enabled:hover) { background: #2a211818 }
footer :global(button:focus-visible) { outline-color: #2a2118 }
footer .accept:enabled, footer .accept:enabled:hover { border-color: #8c1d2c; background: #8c1d2c; color: #fff }
.reply { flex: 1 1 7rem; font-size: 0.78rem; line-height: 1.1 }
