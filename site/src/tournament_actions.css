.host-actions { max-width: none; padding: 1rem }
.host-actions p { margin: 0 }
.effect { flex: 1 1 10rem; min-width: 0; overflow-wrap: anywhere }
.withdrawal { flex: 0 1 22rem; flex-wrap: nowrap; min-width: 0 }
.withdrawal select { flex: 1; width: 0 }
