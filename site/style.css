@import "stet/look";

/* The color of an oxblood morocco binding. */
@palette { color: #7a2e2a; gray: warm }

:root {
  --font-heading: "Iowan Old Style", "Palatino Linotype", Palatino, Georgia, "Liberation Serif", serif;
  --radius: 6px;
  --missing: light-dark(#c0262d, #ff8a85);
  --loose: light-dark(#1d66b0, #7db8f5);
  --stained: light-dark(#7d5a2b, #c9a474);
  --endangered: light-dark(#8a2fb8, #d9a0f7);
}

/* Whatever is typed may be one long word, such as a link, which mustn't widen a table or a page. */
main { overflow-wrap: anywhere }

/* Any cell of a record can wrap, but a long note mustn't squeeze the others' ordinary words. */
table { overflow-wrap: normal }
:is(.findings, .changes, .corrected) td { min-width: 6rem; white-space: normal; overflow-wrap: anywhere }

h1 { font-size: 2rem }
h2, h3 { font-family: var(--font-heading) }
h2 { font-size: 1.4rem }
h3 { font-size: 1.15rem }
main > .stats { padding-bottom: .75rem }
a.badge { text-decoration: none }
.brand { font-family: var(--font-heading); font-size: 1.25rem }
.account { --gap: .5rem; color: inherit; text-decoration: none }
.account .wide-only { max-width: 16rem; overflow: hidden; text-overflow: ellipsis; white-space: nowrap }
.prose { max-width: 44rem; white-space: pre-line }
.formula { font: 1.1rem/1.5 var(--font-heading) }
.two-lines { display: grid }
.badges { display: inline-flex; flex-wrap: wrap; gap: .25rem }
.book-link { padding-block: .35rem; overflow-wrap: anywhere }
.book-link a { font: 600 1.1rem/1.3 var(--font-heading) }
.short-form { max-width: 28rem }
.leaf-name { font: 600 1.1rem var(--font-heading) }
.gloss { display: block; font: italic .75rem/16px var(--font-sans); white-space: normal; overflow-wrap: anywhere }
td .gloss { min-width: 5rem; max-width: 16rem }
.back { margin-bottom: .35rem }
.back a { font: italic 1.15rem var(--font-heading); color: var(--primary-text) }

/* A flaw's class picks its color, and `flawed` uses that. */
.flaw-missing { --flaw: var(--missing) }
.flaw-loose { --flaw: var(--loose) }
.flaw-stained { --flaw: var(--stained) }
.flaw-endangered { --flaw: var(--endangered) }
.flawed { color: var(--flaw) }
.badge.flawed { background: color-mix(in srgb, var(--flaw) 10%, transparent) }

@media (max-width: 40rem) { h1 { font-size: 1.6rem } }
@media print { .screen-only { display: none } }

.sign-in { width: 100%; max-width: 24rem; margin-inline: auto }
.signed-out { visibility: hidden }
.sign-in-again { width: 26rem; border: 0; background: none; box-shadow: none }
.sign-in-again[open] { display: grid; gap: 1rem }
.sign-in-again > .row { order: -1 }
.sign-in-again::backdrop { background: var(--background) }
