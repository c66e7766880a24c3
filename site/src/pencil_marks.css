.pencil { padding-inline: 0.4rem; color: var(--muted-foreground) }
.guess { font-size: 0.8rem; font-style: italic }
