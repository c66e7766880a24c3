li { position: relative; align-items: center }
.thumbnail { flex: none; width: 1.5rem; font-size: 5px }  /* The font's size sets the halo's. */
.badge { display: block; max-width: 40% }

a { color: inherit; font-weight: 600; text-decoration: none; overflow-wrap: anywhere }
a::after { content: ""; position: absolute; inset: 0 }
a:hover { color: var(--primary-text) }
