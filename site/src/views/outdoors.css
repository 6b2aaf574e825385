figure { margin: 0 }
svg { display: block; width: 100%; border: 1px solid var(--border); border-radius: 0.5rem }
figcaption { margin-top: 0.4rem; color: var(--foreground); font-size: 0.8rem }

.figures { fill: none; stroke: #cfdcff40; stroke-width: 0.7 }
.star { fill: #eef3ff }
text { fill: #dfe7ffcc; font-size: 9px; text-anchor: end }
.patch { fill: none; stroke: #ffe7bd44; stroke-width: 0.8 }
.patch.shown { fill: #f5b46122; stroke: var(--dawn); stroke-width: 1.4 }
.obstacle { fill: #04060d; stroke: #f08f8688; stroke-width: 0.6 }
.hills { fill: #04060d }
.compass { fill: var(--muted-foreground); font-size: 11px; text-anchor: middle }
