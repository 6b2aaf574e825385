@import "stet/look";

@palette { color: #f5b461; gray: cool }

/* The page is always dark, since it's read by eyes that have to stay used to the night. */
:root:has(.dark), .page.dark {
  --font-heading: "Iowan Old Style", "Palatino Linotype", Palatino, Georgia, "Liberation Serif", serif;
  --background: #080c1a;
  --card: #0e1427;
  --popover: #141b33;
  --muted: #19213c;
  --secondary: #1d2746;
  --accent: #1d2746;
  --border: #232d4d;
  --foreground: #e6eaf6;
  --muted-foreground: #9ca8c7;
  --dawn: #f5b461;
  --horizon: #f08f86;
  --deep: #5fd6c3;
}

body { background: radial-gradient(70rem 24rem at 20% 0, #18224a, transparent) no-repeat var(--background) }

h1, h2 { font-family: var(--font-heading) }

.panel {
  display: grid;
  grid-template-columns: minmax(0, 1fr);
  align-content: start;
  gap: 0.75rem;
  padding: clamp(0.7rem, 2vw, 1.1rem);
  border: 1px solid var(--border);
  border-radius: 0.8rem;
  background: var(--card);
}

.panel tr { --row-background: var(--card) }
.panel th { background: var(--card) }
.panel h2 { font-size: 1.25rem; font-weight: 400 }

.pair { display: grid; grid-template-columns: repeat(2, minmax(0, 1fr)); align-items: start; gap: 0.3rem 0.75rem }
.pair input { width: 100% }
.pair > small { grid-column: 1 / -1 }

/* All 432 patches would otherwise take the window's whole height. */
.patch-choices > * { max-height: 15rem }

/* The tint is handed down in a variable. A selector that went on after this :has() would have the
   browser restyle much of the page at most changes in it. */
body:has(#red-light[aria-pressed="true"]) { --tint: url(#only-red); background: black }

/* Dialogs and popovers are drawn above the page, where its filter doesn't reach them. */
.page, dialog, [popover] { filter: var(--tint, none) }
