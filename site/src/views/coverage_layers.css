/* A sweep fades as it ages, back toward the dark of sky that has never been seen. */
.age-fresh { --shade: #249c8e }
.age-recent { --shade: #1f6a8a }
.age-aging { --shade: #2c4279 }
.age-stale { --shade: #3a2a58 }
.age-unswept { --shade: #141c36 }

[class*="age-"] { fill: var(--shade); background: var(--shade); transition: fill 0.5s }
.hazy { fill: url(#haze); background: repeating-linear-gradient(135deg, #c8d0e688 0 1px, transparent 1px 4px) }
.emerging { fill: #f5b46118; stroke: var(--dawn); stroke-width: 1.2 }

.legend { display: flex; flex-wrap: wrap; gap: 0.3rem 0.9rem; padding: 0; color: var(--muted-foreground); font-size: 0.78rem }
.legend li { display: flex; align-items: center; gap: 0.35rem; margin: 0 }
i { width: 1rem; height: 0.75rem; border: 1px solid #ffffff22; border-radius: 2px }
i.emerging { border-color: var(--dawn) }
i.horizon { height: 0; border-color: var(--horizon) }
i.behind { border-color: var(--horizon); border-bottom: 0; border-radius: 0.5rem 0.5rem 0 0; background: #03050b }
