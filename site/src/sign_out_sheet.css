.sign-out { --gap: 0.75rem }
.sign-out h2 { font-size: 1.2rem }
.sign-out > * { margin-block: 0 }
