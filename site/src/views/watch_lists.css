.lists { display: flex; flex-wrap: wrap; gap: 1rem }
section { flex: 1 1 21rem; min-width: 0 }
ul { max-height: 14.2rem; overflow-y: auto; margin: 0 -0.4rem; padding: 2px; list-style: none }

/* A list fades at its foot, to show that there's more to scroll to. */
ul { padding-bottom: 1.2rem; mask-image: linear-gradient(to top, transparent, black 1.2rem) }
ul:empty { display: none }
li { margin: 0 }

button {
  display: grid;
  grid-template-columns: 4.4rem 1fr auto;
  align-items: baseline;
  gap: 0.5rem;
  width: 100%;
  padding: 0.4rem;
  border-radius: 0.4rem;
  text-align: start;
}

button:hover { background: var(--accent) }
small { color: var(--foreground) }
