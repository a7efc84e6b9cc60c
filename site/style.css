@import "stet/look";

/* The indigo of adire cloth. It leaves green, amber and red free to say how a line stands. */
@palette { color: #3b3f9e; gray: warm }

:root {
  --font-script: "Courier Prime", "Courier New", ui-monospace, monospace;
  --clapper: repeating-linear-gradient(120deg, #17171c 0 1.1rem, #f6f3ea 1.1rem 2.2rem);
  --to-shoot: light-dark(#c2362b, #ff8a7e);
  --to-judge: light-dark(#4a4fc0, #a9adff);
  --to-copy: light-dark(#96590a, #f0b44c);
  --usable: light-dark(#1a7a44, #5fd08d);
}

/* How far a line has come. */
.to_shoot { --tint: var(--to-shoot) }
.to_judge { --tint: var(--to-judge) }
.to_copy { --tint: var(--to-copy) }
.usable { --tint: var(--usable) }
.badge.progress { border-color: transparent; background: color-mix(in srgb, var(--tint) 12%, transparent); color: var(--tint) }
a.badge { text-decoration: none }
.bar { display: flex; gap: 2px; height: 0.5rem; overflow: hidden; border-radius: 1rem }
.bar > span { min-width: 0.4rem; background: var(--tint) }
.bar > .to_shoot { background: color-mix(in srgb, var(--tint) 28%, transparent) }
.line-number { color: var(--muted-foreground); font-weight: 600; font-variant-numeric: tabular-nums }

/* The striped stick of a clapperboard, along a card's top. */
.clapper { position: relative; overflow: hidden; padding-top: 2.5rem }
.clapper::before { content: ""; position: absolute; inset: 0 0 auto; height: 1.1rem; background: var(--clapper); border-bottom: 2px solid #17171c }

/* A scene's or a take's number, as it's chalked on the board. */
.slate { display: inline-block; min-width: 2em; padding: 0.05em 0.45em; border-radius: 0.3em; background: light-dark(#22222a, #3a3a46); color: #fff; font-weight: 600; font-variant-numeric: tabular-nums; text-align: center; white-space: nowrap }
.sentence::first-letter { text-transform: uppercase }
.script { font-family: var(--font-script) }

/* A grid of cards. A card's head has a picture, a title that takes the spare room, and a button. */
.cards { display: grid; grid-template-columns: repeat(auto-fill, minmax(min(19rem, 100%), 1fr)); gap: 1rem; padding: 0; list-style: none }
.cards.single { grid-template-columns: minmax(0, 1fr) }
.card-head { display: flex; align-items: center; gap: 0.75rem }
.card-head > div { flex: 1; min-width: 0; overflow-wrap: anywhere }
.card-head :is(h2, h3) { margin: 0; font-size: 1.05rem }

nav a { position: relative }
nav .count { min-width: 1.3rem; padding: 0 0.35rem; border-radius: 1rem; background: var(--primary); color: var(--primary-foreground); font-size: 0.75rem; line-height: 1.3rem; text-align: center }
nav .count.urgent { background: var(--to-shoot); color: var(--background) }
@media (max-width: 48rem) { nav .count { position: absolute; inset: 0 auto auto 58% } }

p.alert { max-width: none }
.form-dialog { width: 34rem }
.form-dialog > h2 { margin-bottom: 1rem }
textarea.tall { min-height: 12rem }

/* The warnings that a screen may be out of date. These are all here, since Stet and index.html draw some of them. An OutageWarning stays just under the top bar, or at the top of a form. */
.outage { position: sticky; top: 3.25rem; z-index: 10; display: block; border-radius: 0; padding-block: 0.5rem }
.outage p { max-width: none; margin: 0 }
.form-dialog > .outage { top: -1.5rem; margin: -1.5rem -1.5rem 1rem }

/* Stet's own question can't hold an OutageWarning, so its notice of an outage moves here while that's open. It mustn't be dismissed here either. */
dialog.confirm #notices button { display: none }

/* The document's own warning, which shows if the first screen is slow to come. */
.unloaded { margin: 1rem; animation: unseen 3s }
.unloaded:has(~ .loaded) { display: none }
@keyframes unseen { from, to { visibility: hidden } }

/* Signing in */
.doorway { padding-top: 12vh }
.sign-in { width: 100%; max-width: 24rem; margin-inline: auto }
.signed-out { visibility: hidden }
.sign-in-again { width: 26rem; border: 0; background: none; box-shadow: none }
.sign-in-again[open] { display: grid; gap: 1rem }
.sign-in-again > .row { order: -1 }
.sign-in-again::backdrop { background: var(--background) }

@media print { .screen-only { display: none } }
