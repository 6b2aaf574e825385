ol { max-height: 20.6rem; overflow-y: auto; margin: 0 -0.4rem; padding: 2px; list-style: none }
li { margin: 0 }

button {
  display: grid;
  grid-template-columns: 1.4rem 2.6rem auto 1fr;
  align-items: center;
  gap: 0.6rem;
  width: 100%;
  padding: 0.34rem 0.4rem;
  border-radius: 0.4rem;
}

button:hover, button[aria-pressed="true"] { background: var(--accent) }

.order {
  display: grid;
  place-items: center;
  height: 1.4rem;
  border: 1px solid var(--dawn);
  border-radius: 50%;
  color: var(--dawn);
  font-size: 0.75rem;
  font-weight: 700;
}

[aria-pressed="true"] .order { background: var(--dawn); color: var(--background) }
.when { font-variant-numeric: tabular-nums }
small { display: flex; flex-wrap: wrap; align-items: center; justify-content: end; gap: 0 0.4rem; color: var(--muted-foreground); text-align: end }
.new { color: var(--dawn) }

/* On a tablet the plan is under the chart, and has room for two columns. */
@media (44rem <= width < 68rem) {
  .plan.panel { grid-template-columns: 1fr 1fr; column-gap: 1.5rem }
  h2, .empty { grid-column: 1 / -1 }
}
