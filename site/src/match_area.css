.banner {
  display: flex;
  flex-wrap: wrap;
  align-items: center;
  justify-content: space-between;
  gap: 0.5rem 1rem;
  padding: 0.6rem 0.6rem 0.6rem 1rem;
  border-radius: var(--radius);
  background: color-mix(in oklab, var(--primary) 12%, var(--card));
}
.banner p { margin: 0 }

.round-bar { display: flex; flex-wrap: wrap; align-items: center; gap: 0.25rem 0.5rem; border-bottom: 1px solid var(--border) }
.round-bar :global([role=tablist]) { margin-inline-end: auto; border: 0; box-shadow: none }
