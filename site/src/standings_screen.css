/* The rank and the points have to fit beside a name and its badge on a phone. */
.person { --room: min(34vw, 26rem); max-width: var(--room) }
.fitted { display: -webkit-box; -webkit-box-orient: vertical; -webkit-line-clamp: 3 }
