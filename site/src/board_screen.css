.stats > [class] dd { color: var(--tint) }
.first-steps { display: grid; gap: 0.5rem; margin: 0; padding-inline-start: 1.4rem }

/* Those who have to stay are on the left, and those who can go are on the right. */
.board { display: grid; grid-template-columns: minmax(0, 2fr) minmax(0, 1fr); gap: 2rem; align-items: start }
.board > div { display: grid; gap: 2rem }
.board:has(> :empty) { grid-template-columns: minmax(0, 1fr) }
.board > :empty { display: none }
.board section { display: grid; gap: 0.75rem }
.board section > * { margin: 0 }

/* In one column, whatever needs the producer comes first. */
@media (max-width: 64rem) {
  .board { grid-template-columns: minmax(0, 1fr) }
  .board > div { display: contents }
  .group-needed { order: 1 }
  .group-released { order: 2 }
}
