.day { --gap: 0.75rem; align-content: start }
.day[aria-current] { border-color: var(--primary); box-shadow: 0 0 0 1px var(--primary) }
.need-a-day { --gap: 0.75rem; border: 1px solid var(--to-copy); padding: 1.25rem }
.need-a-day h2 { margin: 0; font-size: 1.05rem }
.need-a-day .counts { grid-template-columns: repeat(auto-fill, minmax(min(19rem, 100%), 1fr)); column-gap: 2.5rem }

/* Each row is a scene or an actor, and then how many of its lines are left. */
.counts { display: grid; gap: 0.4rem; margin: 0; padding: 0; list-style: none; font-size: 0.92em }
.counts:empty { display: none }
.counts + .counts { padding-top: 0.75rem; border-top: 1px solid var(--border) }
.counts li { display: flex; align-items: center; gap: 0.5rem; margin: 0 }
.counts a { flex: 1; min-width: 0; color: inherit; text-decoration: none; overflow-wrap: anywhere }
.counts a:hover { text-decoration: underline }
.left { font-variant-numeric: tabular-nums; white-space: nowrap }
