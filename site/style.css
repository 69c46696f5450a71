@import "stet/look";

@palette { color: #9b7fe8 }

/* It's always night in the ballroom, so the page is dark everywhere but on paper. */
:root {
  color-scheme: dark;
  --font-size: 14px;
  --spacing: 3.5px;
  --font-heading: Didot, "Bodoni MT", "Playfair Display", Georgia, "Liberation Serif", serif;
  --background: light-dark(#fff, #120e24);
  --card: light-dark(#fff, #1c1735);
  --popover: light-dark(#fff, #251e45);
  --secondary: light-dark(#eee, #2e2654);
  --muted: light-dark(#eee, #2b2450);
  --accent: light-dark(#eee, #30285a);
  --input: light-dark(#777, #8d82bd);
  --border: #383060;
  --foreground: light-dark(#111, #f4eefc);
  --muted-foreground: light-dark(#555, #b3a9d2);
  --gold: #ecca7a;
  --scorn: #ff8f8f;
}

body {
  background: radial-gradient(90rem 40rem at 50% 0, #2c1d4d, transparent) no-repeat var(--background);
}

h1, h2, h3 { font-family: var(--font-heading); font-weight: 500; letter-spacing: 0.01em; margin: 0 }
h2 { font-size: 1.3rem; color: var(--gold) }
h3 { font-size: 1.1rem }
p { margin: 0 }
canvas { display: block; width: 100% }
input[type=range] { accent-color: var(--gold) }

button.primary:not(:disabled) { background: linear-gradient(#f6dc9b, #dfb559); color: #2a1c05 }
button.primary:not(:disabled):hover { filter: brightness(1.08) }

.panel {
  display: flex;
  flex-direction: column;
  gap: 0.6rem;
  min-width: 0;
  padding: 0.8rem;
  border: 1px solid var(--border);
  border-radius: 14px;
  background: var(--card);
}

.facts { display: flex; justify-content: space-between; gap: 0.75rem; margin: 0 }
.facts dt { font-size: 0.72rem; font-weight: 400; color: var(--muted-foreground) }
.facts dd { margin: 0; font: 1.15rem var(--font-heading); color: var(--foreground); white-space: nowrap }

input[role=combobox] { width: 100%; min-height: 1.75rem; padding-block: 0; font-size: 0.85rem }
.floating-panel.people { min-width: 18rem }

/* On a phone, a toast stays clear of the button for the ball, as does whatever is scrolled to. */
@media (max-width: 40rem) {
  :root { scroll-padding-bottom: 3.5rem }
  .toasts { --toasts-inset: auto 1rem 4rem auto }
}
