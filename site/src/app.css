.page { max-width: 92rem; margin-inline: auto; padding: 0 clamp(0.75rem, 2.5vw, 2rem) 3rem; background: none }
main { display: grid; grid-template-columns: minmax(0, 1fr); gap: 1rem; padding-top: 1rem }

.summary { display: flex; flex-wrap: wrap; align-items: center; justify-content: space-between; gap: 1rem 3rem }
.notice { padding: 0.45rem 0.9rem; border: 1px solid #f5b46144; border-radius: 0.6rem; background: #f5b46112 }

.desk { display: grid; grid-template-columns: minmax(0, 1fr); gap: 1rem }
@media (min-width: 68rem) { .desk { grid-template-columns: minmax(0, 1fr) 24rem } }
