.slate-fields { display: grid; grid-template-columns: 4rem 4rem minmax(0, 1fr); gap: 0.75rem; align-items: start }
.shortcuts { --gap: 0.4rem }
.choices { display: flex; flex-flow: row wrap; gap: 0.5rem 1.5rem }

.line-choices { max-height: 32dvh; overflow-y: auto; border: 1px solid var(--border); border-radius: var(--radius) }
.line-choices label { display: flex; align-items: center; gap: 0.6rem; padding: 0.55rem 0.75rem; white-space: nowrap }
.line-choices label + label { border-top: 1px solid var(--border) }
.line-choices label:has(:checked) { background: color-mix(in srgb, var(--primary) 10%, transparent) }
.line-choices input { flex: none; margin: 0 }
.line-choices b { font-size: 0.8em; letter-spacing: 0.05em; text-transform: uppercase }
.line-choices .script { overflow: hidden; font-weight: 400; text-overflow: ellipsis }
fieldset { min-width: 0 }
