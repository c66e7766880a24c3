.welcome { display: flex; flex-wrap: wrap; align-items: center; gap: 2.5rem 3.5rem; padding-block: 2vh }
.pitch { flex: 1 1 20rem; --gap: 1.5rem }

h1 { font-size: clamp(2.25rem, 5vw, 3.75rem); line-height: 1.05 }
em { color: var(--primary) }
hgroup p { margin-top: 1rem; font-size: 1.1rem }
