.take { --gap: 0.7rem }
.take > small { margin-top: auto }
.slate { font-size: 1.05rem; text-decoration: none }
.note { padding-inline-start: 0.7rem; border-inline-start: 3px solid var(--border); overflow-wrap: anywhere }
