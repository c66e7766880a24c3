.entrant { display: flex; flex-wrap: wrap; align-items: center; gap: 0.15rem 0.5rem }
.explanation { font-size: 0.9rem }

/* All three numbers have to fit beside a name on a phone. */
@media (max-width: 40rem) {
  .ranks :global(th), .ranks :global(td) { padding-inline: 0.3rem; white-space: normal }
  .ranks :global(th) { font-size: 0.75rem }
}

.grid :global(:is(th, td):not(:first-child)) { padding-inline: 0.15rem; text-align: center }
.row-name { display: block; max-width: clamp(6rem, 22vw, 16rem) }

.points { display: inline-block; flex: none; min-width: 2.1rem; border: 1px solid transparent; border-radius: 6px; text-align: center; white-space: nowrap }
.won { background: color-mix(in oklab, var(--primary) 22%, transparent); font-weight: 700 }
.forfeit { border: 1px dashed var(--muted-foreground); color: var(--muted-foreground) }
.own { color: var(--border) }
