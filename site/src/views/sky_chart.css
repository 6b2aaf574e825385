.row { --gap: 0.3rem; flex-wrap: nowrap; align-items: start }
.readout { flex: 1; min-width: 0 }
.readout h2 { overflow: hidden; text-overflow: ellipsis; white-space: nowrap }

/* The readout's height is fixed, or the grid would move under a drag as the words changed. */
.readout p { height: 1lh }
@media (max-width: 40rem) { .readout p { height: 2lh; font-size: 0.85rem } }

.for-touch { display: none }
@media (pointer: coarse) {
  .for-touch { display: inline }
  .for-mouse { display: none }
}
