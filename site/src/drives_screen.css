.drive-icon { width: 1.75rem; height: 1.75rem; color: var(--primary-text) }
.lost { border-style: dashed; background: none; box-shadow: none }
.lost .drive-icon { color: var(--to-shoot) }
.lost h2 { text-decoration: line-through }
