.turns { display: grid; grid-template-columns: repeat(8, minmax(0, 1fr)); gap: 0.5rem; padding: 0; list-style: none }
.turns li { display: grid }

.turn, .to-come { padding: 0.55rem 0.65rem; border: 1px solid var(--border); border-radius: var(--radius) }
.to-come { border-style: dashed; color: var(--muted-foreground); font-size: 0.85rem }
.turn { display: grid; grid-template: auto 1fr auto auto / 100%; align-items: start; gap: 0.1rem; background: var(--card); text-align: start }
.turn:hover, .turn[aria-pressed=true] { border-color: var(--side) }

.heading { color: var(--side); font-size: 0.85rem; font-weight: 600 }
.place, .change { color: var(--muted-foreground) }
.place { font-size: 0.8rem }
.change b { color: var(--foreground); font-size: 1.2rem }
.meter {
  height: 4px;
  border-radius: 2px;
  background: linear-gradient(to right, #fff1c2 calc(var(--share) * 100%), var(--border) 0);
}

@media (width < 62rem) { .turns { grid-template-columns: repeat(2, minmax(0, 1fr)) } }
