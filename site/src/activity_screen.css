.rewording { display: grid; grid-template-columns: auto minmax(0, 1fr); align-items: baseline; gap: 0.25rem 0.75rem; margin: 0.4rem 0 }
.rewording dt { margin: 0; color: var(--muted-foreground); font-size: 0.85rem }
.rewording dd { margin: 0; white-space: pre-wrap; overflow-wrap: anywhere }
