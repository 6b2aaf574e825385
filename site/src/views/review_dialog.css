.review { width: 64rem; max-width: calc(100vw - 1.5rem) }
.review :global(table) { table-layout: fixed }
.review :global(td) { padding-block: 0.6rem; vertical-align: top }
.review :global(td.choice) { flex-basis: 100% }
[tabindex] { outline: none }

.version { display: grid; gap: 0.15rem; overflow-wrap: anywhere }
.version p, .outcome { margin: 0 }
.version span { white-space: nowrap }
.notes { white-space: pre-line; font-style: italic }
.aspects { color: var(--dawn) }
