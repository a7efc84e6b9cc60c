.dialogue { display: grid; grid-template-columns: 2rem 1fr; min-width: min(18rem, 60vw); font-weight: 400 }
.speaker { justify-self: start; color: inherit; font-size: 0.8em; font-weight: 650; letter-spacing: 0.05em; text-decoration: none; text-transform: uppercase; align-self: center }
.speaker:hover { text-decoration: underline }
.words { grid-column: 2; white-space: pre-line }
