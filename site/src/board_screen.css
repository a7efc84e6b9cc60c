/* The totals are chalked on a clapperboard. */
.stats { display: grid; grid-template-columns: 1.3fr 1.3fr 1fr 1fr 1fr; gap: 0; padding: 1.1rem 0 0; border-radius: var(--radius); background: #1c1c23; color: #fff }
.stats > div { padding: 1rem 1.25rem; border: 0; box-shadow: 1px 1px 0 #ffffff26 }
.stats dt { color: #c9c9d4 }
.stats dd { color: var(--tint, #fff) }
@media (max-width: 44rem) {
  .stats { grid-template-columns: repeat(6, 1fr) }
  .stats > div { grid-column: span 3; padding: 0.6rem 0.8rem }
  .stats > div:nth-child(n + 3) { grid-column: span 2 }
  .stats dd { font-size: 1.4rem }
}

.current-day { display: flex; align-items: center; gap: 0.5rem; font-weight: 600 }
.first-steps { display: grid; gap: 0.5rem; margin: 0; padding-inline-start: 1.4rem }

/* Those who have to stay are on the left, and those who can go are on the right. */
.board { display: grid; grid-template-columns: minmax(0, 2fr) minmax(0, 1fr); gap: 2rem; align-items: start; margin-top: 2rem }
.board > div { display: grid; gap: 2rem }
.board:has(> :empty) { grid-template-columns: minmax(0, 1fr) }
.board > :empty { display: none }
.board section { display: grid; gap: 0.75rem }
.board section > * { margin: 0 }
:is(.group-flagged_release, .group-held_flagged_sign_out, .group-held_flagged_release) .cards { grid-template-columns: repeat(auto-fit, minmax(min(19rem, 100%), 1fr)) }

/* In one column, whatever needs the producer comes first. */
@media (max-width: 64rem) {
  .board { grid-template-columns: minmax(0, 1fr) }
  .board > div { display: contents }
  .group-needed, .group-held { order: 1 }
  .group-signed_out, .group-not_called, .group-released { order: 2 }
}
