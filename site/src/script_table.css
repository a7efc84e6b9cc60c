.dialogue { display: grid; grid-template-columns: 2rem minmax(0, 1fr); padding-block: 0.25rem; font-weight: 400 }
.speaker { justify-self: start; color: inherit; font-size: 0.8em; font-weight: 650; letter-spacing: 0.05em; text-decoration: none; text-transform: uppercase; align-self: center }
.speaker:hover { text-decoration: underline }
.words { grid-column: 2; white-space: pre-line }
@media screen and (min-width: 48rem) { .script-table { max-height: 75dvh } }
.track-icon { display: flex }
.pair { display: grid; grid-template-columns: repeat(2, max-content); gap: 0.35rem }
.pair > .badge { justify-content: start; min-width: 6.25rem; margin: 0 }

.script-table :global(td.tramlines) { position: relative; overflow: visible }
.tramline { position: absolute; inset: -1px 0 0; display: flex; gap: 3px; padding-inline-start: 1rem }
.tramline > span { width: 0; border-inline-start: 4px solid var(--tint) }
.tramline > .to_shoot { border-inline-start-style: dotted; opacity: 0.55 }
.tramline > .unrecorded { visibility: hidden }

/* On a phone each row is a card, where the icons say enough without the column's label. */
.script-table :global(td.halves::before) { display: none }
@media (max-width: 40rem) { .pair { margin-inline-start: 2rem } }
