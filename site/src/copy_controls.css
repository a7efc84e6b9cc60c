.copies { display: flex; flex-wrap: wrap; align-items: center; justify-content: end; gap: 0.35rem; min-height: 2rem }
.copy-count { display: flex; align-items: center; gap: 0.5rem; margin-inline-end: auto; color: var(--muted-foreground) }
.copy-count.short { color: var(--to-copy); font-weight: 550 }
.drive-chip { padding-inline-end: 0.1rem }
.drive-chip button { display: grid; place-items: center; width: 1.4rem; height: 1.4rem; opacity: 0.7 }
