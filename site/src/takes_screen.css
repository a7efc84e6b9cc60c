.slate { text-decoration: none }
.below { display: block; color: var(--muted-foreground) }
.short { color: var(--to-copy); font-weight: 550 }
