.obstacles { display: grid; grid-template-columns: minmax(0, 1fr); gap: 0.75rem; outline: none }

.obstacle { display: grid; grid-template-columns: minmax(0, 2fr) repeat(3, minmax(0, 1fr)) auto; align-items: end; gap: 0.3rem 0.5rem }

/* The margin keeps a field that takes the focus from staying under the picture. */
.obstacle input { width: 100%; scroll-margin-top: min(40dvh, 15rem) }
.obstacle label { white-space: nowrap }
.obstacle > small { grid-column: 1 / -1 }

@media (max-width: 40rem) {
  .obstacle { grid-template-columns: repeat(3, minmax(0, 1fr)) auto; padding-top: 0.6rem; border-top: 1px solid var(--border) }
  .name { grid-column: 1 / -1 }
}
