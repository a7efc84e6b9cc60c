.stats > [class] dd { color: var(--tint) }
.first-steps { display: grid; gap: 0.5rem; margin: 0; padding-inline-start: 1.4rem }
