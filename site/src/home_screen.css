.hero {
  display: flex;
  align-items: center;
  justify-content: space-between;
  gap: 1.25rem;
  padding: clamp(1.25rem, 3vw, 2.25rem) clamp(1.25rem, 5vw, 3.5rem);
  border: 1px solid var(--border);
  border-radius: var(--radius);
  background: var(--breadboard);
  overflow: hidden;
}
.emblem { flex: none; width: clamp(3rem, 9vw, 6rem) }
.columns { --column-width: 22rem }
.columns section { border-top: 0 }
.prospects { overflow-wrap: anywhere }
.prospects a { font-weight: 600 }
.prospects p { margin: 0 }
