.wait { display: grid; grid-template-columns: 6.75rem 1fr; gap: 0.5rem; font-size: 0.92em }
.wait b { color: var(--tint); font-weight: 600 }
.wait ul { margin: 0; padding: 0; list-style: none }
.wait li { margin: 0 }
.wait a { color: inherit }
.carried-over { --tint: var(--foreground) }
.next-date { font-size: 0.92em; font-weight: 600 }
