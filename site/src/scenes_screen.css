.scene-link .slate { min-width: 2.75em; margin-inline-end: 0.4em }
.lines-left { display: grid; grid-template-columns: minmax(5rem, 1fr) 4.5rem; gap: 0.5rem; align-items: center }
.uncovered { --tint: var(--border) }
