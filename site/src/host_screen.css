.pair-form { display: flex; flex-flow: row wrap; align-items: center; gap: 0.75rem; max-width: none; padding: 1rem }
.pair-form select { flex: 1 1 11rem; width: auto }
.pair-form .primary { flex: 1 1 9rem }
.pair-form button { align-self: center }

.chair { flex: 6 1 6rem; display: grid; min-width: 0; margin: 0; padding: 0.5rem 0.9rem; border: 1.5px solid var(--side); border-radius: var(--radius) }
.chair small { color: var(--side) }
.vacant { border-style: dashed; color: var(--muted-foreground) }

button[aria-pressed=true] { background: var(--primary); color: var(--primary-foreground) }

.named { display: grid }
.entered { max-width: min(14rem, var(--room)); color: var(--primary-text); font-weight: 400 }
