.entrants { --gap: 0.4rem; min-width: 0 }
