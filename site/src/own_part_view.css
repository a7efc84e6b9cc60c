.answer { --tint: var(--to-copy); align-items: center; justify-items: center; padding-block: 3rem 2rem; text-align: center }
.answer.released { --tint: var(--usable) }
.answer.off { --tint: var(--primary-text) }
.answer h1 { margin: 0; color: var(--tint) }
.picture { width: 2.75rem; height: 2.75rem; color: var(--tint) }
