ol { display: flex; align-items: end; gap: clamp(2px, 1vw, 1rem); padding: 0 0 0.5rem }
li { display: grid; flex: 1; gap: 0.15rem; min-width: 0; margin: 0; font-size: clamp(0.65rem, 2vw, 0.8rem); text-align: center }
div { box-sizing: content-box; border-top: 2px solid var(--dawn); background: linear-gradient(#f5b46166, #f5b46108) }
div:first-child { border-color: var(--border) }
