.last-step { color: var(--muted-foreground); font-size: 0.9em }
.last-step.reopened { max-width: none; padding: 0.5rem 0.7rem; border-radius: var(--radius); background: color-mix(in srgb, var(--to-shoot) 9%, transparent); color: var(--to-shoot) }
