.totals { display: flex; gap: clamp(1rem, 3vw, 2.8rem) }
dt { color: var(--muted-foreground); font-size: 0.8rem }
dd { font: clamp(1.15rem, 3vw, 1.9rem) / 1.4 var(--font-heading); white-space: nowrap }
div:first-child dd { color: var(--dawn) }
