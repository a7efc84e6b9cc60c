.track { display: flex; flex-wrap: wrap; align-items: center; justify-content: space-between; gap: 0.25rem 0.5rem; min-height: 2rem }
.track-name { display: flex; align-items: center; gap: 0.5rem; color: var(--muted-foreground) }
.reason { flex-basis: 100%; color: var(--to-shoot); overflow-wrap: anywhere }

.verdict-buttons { display: grid; grid-template-columns: 6.25rem 6.25rem; gap: 0.4rem }
.accept { --tint: var(--usable) }
.reject { --tint: var(--to-shoot) }
.verdict-buttons [aria-pressed=true] { border-color: var(--tint); background: var(--tint); color: var(--background) }
