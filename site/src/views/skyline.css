/* It stays in sight above a long list of obstacles. */
svg { position: sticky; top: -1.5rem; z-index: 1; display: block; width: 100%; max-height: 35dvh; padding-block: 0.4rem; background: var(--popover) }

/* The parts differ in brightness, since the red light takes their colors away. */
.sky { fill: #44589c }
.rule { stroke: #cfdcff44; stroke-width: 0.6 }
.block { fill: #04060d; fill-opacity: 0.75; stroke: var(--horizon); stroke-width: 0.8 }
.hills { fill: #04060d; stroke: var(--horizon); stroke-width: 0.8 }
.leader { stroke: #e6eaf688; stroke-width: 0.6 }

text { fill: var(--muted-foreground); font-size: 11px; text-anchor: middle }
.altitude { text-anchor: end }
.name, .compass { fill: var(--foreground); font-size: 12px }
.name { stroke: #04060d; stroke-width: 2px; paint-order: stroke }
