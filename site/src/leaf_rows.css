.leaf-rows { display: grid; grid-template-columns: 10rem minmax(0, 1fr); gap: .5rem }
ol { margin: 0; padding: 0; list-style: none }

/* The height comes from folds.stet, which keeps each row in line with its leaf. */
li { position: relative; display: flex; align-items: center; gap: .35rem; margin: 0; padding-inline: .5rem }
li + li { border-top: 1px solid var(--border) }
li > p { display: grid; margin: 0 auto 0 0; min-width: 7.5rem; line-height: 1.2; white-space: nowrap }
@media (hover: hover) { .current { background: var(--muted); box-shadow: inset 2px 0 var(--ring) } }
small.flawed { font-weight: 600 }
.note { overflow: hidden; font-style: italic; text-overflow: ellipsis; white-space: nowrap }
.gloss { position: absolute; inset: 43px 0 0; padding-inline: inherit; overflow-y: auto }
.has-note { background: var(--selected); color: var(--primary-text) }
button { flex: none }

.mark { color: var(--muted-foreground) }
.mark[aria-pressed=true] { border-color: var(--flaw); background: var(--flaw); color: var(--background) }

@media (max-width: 40rem) {
  .leaf-rows { grid-template-columns: 3.5rem minmax(0, 1fr); gap: 0 }
  li { gap: .2rem; padding-inline: .3rem 0 }
  li > p { min-width: 0 }
  li small { font-size: .7rem }
  .mark { padding-inline: .35rem; font-size: .8rem }
}

/* This leaves room for a name as long as Plate 500. */
@media (max-width: 25rem) {
  .leaf-rows { grid-template-columns: 2.75rem minmax(0, 1fr) }
  .leaf-name { font-size: .95rem }
}
