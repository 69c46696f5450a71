.house { max-width: 106rem; margin: auto; padding: 0 0.9rem 1.5rem; background: none }

main { display: grid; grid-template-columns: 18.5rem minmax(0, 1fr) 18.5rem; gap: 0.75rem; align-items: start }
main > div { display: grid; grid-template-columns: minmax(0, 1fr); gap: 0.75rem }

main > div { transition: opacity 0.4s }
main > div[inert] { opacity: 0.45 }

/* On a tablet the ballroom takes the whole width, with the atelier and the street beneath it. */
@media (max-width: 70rem) {
  main { grid-template-columns: repeat(2, minmax(0, 1fr)) }
  main > .stage { display: contents }
  .stage > :global(section) { grid-column: 1 / -1; order: 1 }
  .stage > section.society { order: -2 }
}

/* On a phone, the advice or someone's card comes straight after the ballroom. */
@media (max-width: 40rem) {
  .house { padding: 0 0.5rem 4rem }
  main { grid-template-columns: minmax(0, 1fr) }
  main > .street { display: contents }
  .street > :global(:first-child) { order: -1 }
  .society { padding-inline: 0.4rem }
}
