.play-area { border: 1px solid var(--border); border-radius: var(--radius); background: var(--card); outline: none }

.tray { display: flex; align-items: center; gap: 0.25rem 1.25rem; min-height: 4.5rem; padding: 0.6rem 1.25rem 0.6rem 0.75rem }
.prompt { margin-inline-start: auto }
.prompt p { margin: 0 }
.gauge { display: none }
.tray .primary { min-width: 7rem; min-height: 2.75rem }

.hand { display: flex; gap: 0.25rem }
.hand button {
  display: grid;
  gap: 0.25rem;
  width: 4.5rem;
  padding: 0.55rem 0.6rem 0.3rem;
  border-radius: var(--radius);
  color: var(--side);
  font-weight: 600;
  text-align: center;
}
.hand button:hover { background: var(--muted) }
.hand button[aria-pressed=true] { background: color-mix(in oklab, var(--side) 20%, transparent); box-shadow: inset 0 0 0 2px var(--side) }

/* The bench is tall here, so the hand and the crystal's reading stay in view while it's scrolled. */
@media (width < 62rem) {
  .tray {
    position: sticky;
    bottom: calc(var(--look-bars) - 13 * var(--spacing));  /* above the nav, if it's at the bottom */
    z-index: 3;
    flex-wrap: wrap;
    column-gap: 0.5rem;
    padding: 0.5rem 0.75rem;
    border-radius: 0 0 var(--radius) var(--radius);
    background: var(--card);
  }
  .prompt { order: -1; display: flex; align-items: center; justify-content: space-between; gap: 0.5rem; width: 100%; font-size: 0.85rem }
  .gauge { flex: none; display: flex; align-items: center; gap: 0.35rem }
  .gauge b { font-size: 1.35rem; line-height: 1.2; font-variant-numeric: tabular-nums }
  .gem { width: 1.1rem; font-size: 4px }  /* The font's size sets the halo's. */
  .tray .primary { min-width: 0; margin-inline-start: auto }
  .hand button { width: 3.4rem; padding: 0.4rem 0.45rem 0.2rem }
}
