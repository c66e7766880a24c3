.person { max-width: var(--room) }
.fitted { display: -webkit-box; -webkit-box-orient: vertical; -webkit-line-clamp: 3 }
