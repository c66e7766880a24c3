.bench {
  display: flex;
  align-items: center;
  padding: 3.25rem 2.25rem 5rem 1.5rem;
  background: var(--breadboard);
  border-radius: var(--radius);
  overflow: hidden;
}
.bench > div { position: relative; flex: none }
.source { width: 4rem }
.target { width: 5rem }
.piece { width: 3.75rem; z-index: 1 }

.label {
  position: absolute;
  top: calc(50% + 2.4rem);
  left: 50%;
  translate: -50%;
  display: grid;
  justify-items: center;
  line-height: 1.15;
  white-space: nowrap;
}
.label small, .passing { color: var(--muted-foreground) }
.target .label { top: calc(50% + 3.6rem) }
.reading { font: 600 2rem / 1.1 var(--font-sans); font-variant-numeric: tabular-nums }
.angle { color: var(--side) }

.tag {
  position: absolute;
  bottom: calc(100% + 0.6rem);
  left: calc(50% - 0.75rem);
  width: 1.5rem;
  border-radius: 50%;
  color: var(--side);
  font: 600 0.8rem / 1.5rem var(--font-sans);
  text-align: center;
}
.tag.latest { background: var(--side); color: var(--night) }

.bench > .gap { flex: 0 1 3.5rem; min-width: min-content; height: 3.75rem; display: flex; align-items: center; justify-content: center }
.bench > .outer { flex-grow: 1; justify-content: start; padding-inline: 0.9rem }
.bench > .source + .outer { justify-content: end }
.bench > .source + .outer:has(+ .target) { justify-content: center }
.beam, .unknown { position: absolute; inset: calc(50% - 7px) -2px }
.beam {
  background: color-mix(in oklab, #fff1c2 calc(var(--light) * var(--light) * 100%), #ff8a1f);
  box-shadow: 0 0 18px 2px #ffb832;
  opacity: var(--light);
  transition: opacity 0.8s;
}
.unknown { background: repeating-linear-gradient(135deg, #333b58 0 2px, transparent 2px 6px) }
.passing { position: absolute; bottom: calc(50% + 0.7rem); font-size: 0.75rem }

.slot {
  position: relative;
  z-index: 2;
  flex: none;
  display: grid;
  place-items: center;
  grid-template-columns: 100%;
  width: 1.75rem;
  height: 3.75rem;
  padding: 0;
  border: 1.5px dashed var(--side);
  border-radius: 2rem;
  background: var(--night);
  color: var(--side);
}
.slot:hover, .slot[aria-pressed=true] { background: var(--side); color: var(--night) }
.slot:has(:global(.disc)) { width: 3.25rem; height: 3.25rem; border: 0; background: none; box-shadow: 0 0 0 3px var(--night), 0 0 0 5px #fff }
.gap:has(:global(.disc)) { padding-inline: 0.6rem }

@media (prefers-reduced-motion: no-preference) {
  .piece { animation: slip-in 0.45s ease-out }
}
@keyframes slip-in { from { opacity: 0; transform: translateY(-2rem) } }

/* Eight filters don't fit across a phone, so there the beam runs down the page. */
@media (width < 62rem) {
  .bench { flex-direction: column; padding: 0.75rem 1rem 1.5rem }
  .source, .piece { width: 2.75rem }
  .source .picture { rotate: 90deg }
  .target { width: 3.5rem }
  .label, .target .label { top: 50%; left: calc(50% + 3rem); translate: 0 -50%; justify-items: start }
  .tag { bottom: calc(50% - 0.75rem); left: -2.75rem }
  .bench > .gap { flex: none; flex-direction: column; width: 6rem; padding: 0; height: auto; min-height: 1.25rem }
  .beam, .unknown { inset: -2px calc(50% - 6px) }
  .passing { bottom: auto; right: calc(50% + 1rem) }
  .slot { width: 5rem; height: 1.9rem; margin-block: 0.25rem }
  .slot:has(:global(.disc)) { width: 2.5rem; height: 2.5rem; margin-block: 0.5rem }
}
