.morning { display: grid; gap: 0.3rem }
.row { --gap: 0.3rem; flex-wrap: nowrap }
h2 { margin-inline-start: 0.5rem; font-size: clamp(1.6rem, 4vw, 2.4rem); font-weight: 400 }
.eyebrow { color: var(--dawn); font-size: 0.78rem; letter-spacing: 0.12em; text-transform: uppercase }
.eyebrow button { font: inherit; letter-spacing: inherit; text-transform: inherit; text-decoration: underline }
