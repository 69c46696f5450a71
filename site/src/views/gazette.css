.gazette {
  display: grid;
  gap: 0.5rem;
  padding: 0.7rem 0.9rem 0.9rem;
  border-radius: 3px;
  background: #f1e7d0;
  color: #2a2118;
  font-family: Georgia, "Liberation Serif", serif;
  line-height: 1.25;
  text-align: center;
  rotate: 0.5deg;
}

h2 { padding-bottom: 0.25rem; border-bottom: 3px double; color: inherit; font-size: 0.95rem; letter-spacing: 0.2em; text-transform: uppercase }
h3 { color: inherit; font-weight: 700; line-height: 1.1 }
article:first-of-type h3 { font-size: 1.45rem }
#trade { padding-top: 0.45rem; border-top: 1px solid; font-style: italic }
