.sheet { display: grid; gap: 1rem; width: 100%; max-width: 44rem; margin-inline: auto; padding: 3rem clamp(1.25rem, 5vw, 2.75rem) 2rem; print-color-adjust: exact }
.kind { color: var(--muted-foreground); font-size: 0.8rem; font-weight: 650; letter-spacing: 0.12em; text-transform: uppercase }
.sheet h2 { margin: -0.9rem 0 0; font-size: clamp(1.5rem, 5vw, 2rem); overflow-wrap: anywhere }
.sheet dl { display: flex; flex-wrap: wrap; gap: 0.75rem 2.5rem; margin: 0; padding-block: 0.9rem; border-block: 1px solid var(--border) }
.sheet dt { color: var(--muted-foreground); font-size: 0.85rem; font-weight: 400 }
.sheet dd { margin: 0; color: var(--foreground); font-size: 1.15rem; font-weight: 600 }

.signature { display: grid; gap: 0.3rem; width: min(18rem, 100%); margin-top: 0.5rem }
.signature small { color: var(--muted-foreground) }
.hand { min-height: 2.6rem; border-bottom: 1px solid var(--foreground); color: var(--primary-text); font: italic 1.8rem/1.4 "Snell Roundhand", "Segoe Script", Georgia, serif }
.stamp { position: absolute; inset: auto 2.5rem 4.5rem auto; padding: 0.2rem 0.9rem; border: 4px double; border-radius: 0.5rem; color: var(--usable); font-size: 1.6rem; font-weight: 800; letter-spacing: 0.12em; text-transform: uppercase; rotate: -9deg }
@media (max-width: 44rem) { .stamp { position: static; justify-self: end; font-size: 1.2rem } }
.sheet > :not(h2, .signature) { margin-block: 0 }
