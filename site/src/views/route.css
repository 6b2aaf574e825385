path { fill: none; stroke: #ffe7bd; stroke-width: 1.5 }
circle { fill: var(--background); stroke: #ffe7bd; stroke-width: 1.2 }
text { fill: #ffe7bd; font-size: 11px; font-weight: 700; text-anchor: middle }
.shown circle { fill: var(--dawn) }
.shown text { fill: var(--background) }
