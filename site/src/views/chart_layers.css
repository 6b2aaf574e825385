text { font-size: 11px; fill: var(--muted-foreground) }
.axes path { stroke: #9ca8c71c; pointer-events: none }
.hour { text-anchor: middle }
.degrees { text-anchor: end }

.ecliptic { fill: none; stroke: #ffd98a55; stroke-dasharray: 1.5 5 }
.figures { fill: none; stroke: #cfdcff45; stroke-width: 0.8 }
.star { fill: #eef3ff }
.star-name { font-size: 10px; fill: #dfe7ffcc }

.ground { fill: #03050b; fill-opacity: 0.5; fill-rule: evenodd }
.behind { fill: #03050b; fill-opacity: 0.6 }
.skyline { fill: none; stroke: var(--horizon); stroke-width: 0.7; stroke-opacity: 0.8 }
.horizon { fill: none; stroke: var(--horizon); stroke-width: 1.3 }

.sun text { text-anchor: middle; fill: #ffd98a }
.moon text { text-anchor: middle; fill: #e9e6d8 }
.moon circle { fill: #1b2132; stroke: #e9e6d888 }
.moon path { fill: #f4f0dc }
