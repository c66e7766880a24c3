.entrants { --gap: 0.4rem; min-width: 0 }
.candidate { min-width: 0; overflow-wrap: anywhere }
