.row { --gap: 0.3rem; flex-wrap: nowrap; align-items: start }
.readout { flex: 1; min-width: 0 }
.readout h2 { overflow: hidden; text-overflow: ellipsis; white-space: nowrap }

/* The readout's height is fixed, or the grid would move under a drag as the words changed. */
.lines { height: 2lh; margin-top: 0.3rem }
.lines p { margin: 0 }
@media (max-width: 40rem) { .lines { height: 3lh; font-size: 0.85rem } }

/* So a long list of obstacles runs on over the top of the grid. */
.sight { position: relative; z-index: 1; background: var(--card); overflow-wrap: anywhere; pointer-events: none }

.for-touch { display: none }
@media (pointer: coarse) {
  .for-touch { display: inline }
  .for-mouse { display: none }
}
