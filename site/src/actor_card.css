.actor { --gap: 0.75rem }
.actor h3 a { color: inherit; text-decoration: none }
.actor h3 a:hover { text-decoration: underline }
.actor > .button { margin-top: auto }
.ready { border-color: var(--usable) }
.released { background: color-mix(in srgb, var(--usable) 6%, var(--card)) }
.actor:has(:global(.reopened)):not(.ready) { border-color: var(--to-shoot) }
.ready :global(.last-step.reopened) { padding: 0; background: none; color: var(--muted-foreground) }
.tally { color: var(--muted-foreground); font-variant-numeric: tabular-nums; white-space: nowrap }
