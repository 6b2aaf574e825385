form { border-color: #f5b46177 }
.marks { color: var(--dawn) }
.verdict { display: grid; gap: 0.3rem; padding: 0.6rem 0.8rem; border-radius: 0.5rem; background: var(--muted) }
.marks button { text-decoration: underline }
