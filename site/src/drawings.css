svg { display: block; width: 100%; height: auto; overflow: visible }

.glass { fill: color-mix(in oklab, var(--side) 14%, var(--night)); stroke: var(--side); stroke-width: 6 }
.slats { stroke: var(--side); stroke-width: 4; stroke-linecap: round }
.back { fill: color-mix(in oklab, var(--side) 38%, var(--night)); stroke: var(--side); stroke-width: 6 }
.engraving { fill: none; stroke: var(--side); stroke-width: 1.5; stroke-dasharray: 2 5 }
.question { fill: none; stroke: var(--side); stroke-width: 6; stroke-linecap: round }

.lamp ellipse { filter: drop-shadow(0 0 8px #ffd873) }

.crystal {
  stroke-width: 1.5;
  stroke-linejoin: round;
  filter: drop-shadow(0 0 calc(var(--light) * 0.8em) rgb(255 226 150 / var(--light)))
    drop-shadow(0 0 calc(var(--light) * 3em) rgb(255 180 50 / var(--light)));
  transition: filter 0.8s;
}

/* A dim light is drawn redder, like an ember, since a faded yellow looks gray. */
.lit {
  fill: color-mix(in oklab, #ffe08a calc(var(--light) * var(--light) * 100%), #ff9420);
  stroke: #ffedc0;
  opacity: calc(var(--light) * 1.4);
  transition: opacity 0.8s, fill 0.8s;
}
