.heats { display: grid; grid-template-columns: repeat(auto-fill, minmax(min(18rem, 100%), 1fr)); align-items: start; gap: 1rem }
.heat { padding: 0.75rem 1rem; border: 1px solid var(--border); border-radius: var(--radius); background: var(--card) }
.current { border-color: var(--primary) }
h3, ul, .sitting-out { margin: 0; padding: 0; overflow-wrap: anywhere }
.sitting-out { overflow: hidden }

li { display: flex; align-items: center; gap: 0.75rem; margin: 0; padding-block: 0.5rem }
li + li { border-top: 1px solid var(--border) }
.sides { flex: 1; display: grid; grid-template-columns: minmax(0, 1fr) auto; align-items: center; gap: 0.15rem 0.5rem }
.state { flex: none; width: 4.75rem; padding-block: 0.75rem; font-size: 0.9rem; text-align: end }
