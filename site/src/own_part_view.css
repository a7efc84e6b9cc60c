.answer { --tint: var(--to-copy); align-items: center; justify-items: center; padding-block: 3rem 2rem; text-align: center }
.answer.released { --tint: var(--usable) }
.answer.off { --tint: var(--primary-text) }
.answer h1 { margin: 0; color: var(--tint) }
.picture { width: 2.75rem; height: 2.75rem; color: var(--tint) }

/* Each row is a scene's number, its heading, which takes the spare room, and what's left of it. */
.scenes li { flex-wrap: nowrap }
.scenes li > div { flex: 1; min-width: 0; overflow-wrap: anywhere }
.scenes li > span { flex: none }
.left { font-variant-numeric: tabular-nums }
