header { display: flex; flex-wrap: wrap; align-items: center; gap: 0.4rem 1.2vw; padding: 0.6rem 0 }

h1 {
  margin-right: auto;
  font-size: clamp(1.55rem, 2.6vw, 2rem);
  background: linear-gradient(100deg, #ffb3d1, #f6dc9b, #a8f0c0, #9edcff, #cdb0ff);
  background-clip: text;
  color: transparent;
}

.facts { gap: 1.8vw }
#purse { min-width: 4rem; color: var(--gold) }
.tools { display: flex }
.primary { width: 11rem; min-height: 2.5rem; border-radius: 2rem; font: 600 1.1rem var(--font-heading) }

/* On a phone, the button for the ball stays under the thumb. */
@media (max-width: 40rem) {
  header { justify-content: space-between; gap: 0.4rem 0 }
  h1 { width: 100% }
  .facts { gap: 1rem }
  .primary { position: fixed; z-index: 2; inset: auto 0 0; width: 100%; min-height: 3rem; border-radius: 0 }
}
