.scoreboard {
  display: grid;
  grid-template: "one news two" / minmax(0, 1fr) minmax(0, 1.3fr) minmax(0, 1fr);
  gap: 0.75rem;
  align-items: center;
}
hgroup { grid-area: news; text-align: center; overflow-wrap: anywhere }
.my-turn h1 { color: var(--primary) }
.seat-one { grid-area: one }
.seat-two { grid-area: two }

.player {
  display: flex;
  flex-wrap: wrap;
  align-items: center;
  gap: 0.4rem 0.75rem;
  padding: 0.65rem 1rem 0.4rem;
  border: 1px solid var(--border);
  border-radius: var(--radius);
  background: var(--card);
}
.to-move { border-color: var(--side); box-shadow: 0 0 18px -6px var(--side) }
.player p { display: grid; margin: 0; line-height: 1.25 }
.who { flex: 1; min-width: 0 }
.who small { color: var(--side) }
.player .score {
  display: flex;
  flex-direction: row-reverse;
  align-items: baseline;
  justify-content: space-between;
  width: 100%;
  padding-top: 0.3rem;
  border-top: 1px solid var(--border);
}
.finish { font-size: 1.25rem; line-height: 1.1 }

@media (width < 62rem) {
  .scoreboard { grid-template: "news news" "one two" / minmax(0, 1fr) minmax(0, 1fr); column-gap: 0.5rem }
  .player { gap: 0.4rem; padding: 0.5rem }
  .player small { font-size: 0.75rem }
}
