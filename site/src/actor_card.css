.actor { --gap: 0.75rem }
.actor h3 a { color: inherit; text-decoration: none }
.actor h3 a:hover { text-decoration: underline }
.actor > .button { margin-top: auto }
.ready { border-color: var(--usable) }
.released { background: color-mix(in srgb, var(--usable) 6%, var(--card)) }
.actor:has(.reopened):not(.ready) { border-color: var(--to-shoot) }
.tally { color: var(--muted-foreground); font-variant-numeric: tabular-nums; white-space: nowrap }

.last-step { color: var(--muted-foreground); font-size: 0.9em }
.last-step.reopened { max-width: none; padding: 0.5rem 0.7rem; border-radius: var(--radius); background: color-mix(in srgb, var(--to-shoot) 9%, transparent); color: var(--to-shoot) }
.ready .reopened { padding: 0; background: none; color: var(--muted-foreground) }

.wait { display: grid; grid-template-columns: 6.75rem 1fr; gap: 0.5rem; font-size: 0.92em }
.wait b { color: var(--tint); font-weight: 600 }
.wait ul { margin: 0; padding: 0; list-style: none }
.wait li { margin: 0 }
.wait a { color: inherit }
.carried-over { --tint: var(--foreground) }
.next-date { font-size: 0.92em; font-weight: 600 }
