.recheck { display: grid; grid-column: 1 / -1; grid-template-columns: auto minmax(0, 1fr); align-items: center; gap: 0.5rem 0.75rem; outline: none }
.recheck > p { grid-column: 1 / -1; margin: 0 }
