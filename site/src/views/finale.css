.verdict { display: grid; gap: 0.9rem; text-align: center }
.verdict h2 { font-size: 1.9rem; font-style: italic }
.portrait { overflow: hidden; border-radius: 12px }
.facts { justify-content: space-around }
footer { display: flex; justify-content: center; gap: 0.6rem }
