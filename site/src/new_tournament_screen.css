.entrants { --gap: 0.4rem; min-width: 0 }
.fitted { --room: min(100vw - 8rem, 21rem) }
