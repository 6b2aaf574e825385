header { --gap: 0.4rem; padding-block: 0.7rem; border-bottom: 1px solid var(--border) }
h1 { display: flex; align-items: center; gap: 0.6rem; margin-inline-end: auto; font-size: 1.3rem; font-weight: 400 }
h1 img { width: 1.9rem }
.name { max-width: min(12rem, 20vw); overflow: hidden; text-overflow: ellipsis; white-space: nowrap }

@media (max-width: 40rem) {
  h1 { width: 100% }
  #site { margin-inline-end: auto }
}
