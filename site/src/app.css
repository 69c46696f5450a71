.house { max-width: 106rem; margin: auto; padding: 0 0.9rem 1.5rem; background: none }

main { display: grid; grid-template-columns: 18.5rem minmax(0, 1fr) 18.5rem; gap: 0.75rem; align-items: start }
main > div { display: grid; grid-template-columns: minmax(0, 1fr); gap: 0.75rem }

main > div { transition: opacity 0.4s }
main > div[inert] { opacity: 0.45 }
