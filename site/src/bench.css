.bench { display: grid; grid-template-columns: minmax(0, 1fr) 18rem; align-items: start; gap: 1.25rem 2rem }
.bench > .card { margin: 0 }
aside :global(.totals) { display: grid; grid-template-columns: 1fr 1fr }

.gathering-tabs { grid-column: 1 / -1; flex-wrap: wrap; gap: .3rem; overflow: visible; border: 0; box-shadow: none }
.gathering-tabs :global([role=tab]) {
  position: relative;
  gap: .1rem;
  min-width: 3rem;
  margin: 0;
  padding-inline: .4rem;
  border: 1px solid var(--border);
  border-radius: var(--radius);
  background: var(--card);
  box-shadow: none;
  font: 1.05rem var(--font-heading);
}
.gathering-tabs :global([role=tab] svg) { width: .75rem }
.gathering-tabs :global([role=tab]:has(.examined)) { background: var(--success-soft); color: var(--success) }
.gathering-tabs :global([role=tab][aria-selected=true]) { border-color: var(--ring); box-shadow: 0 0 0 1px var(--ring) }
#current-gathering { scroll-margin: 5rem }
.has-flaws::after { content: ""; position: absolute; inset: 3px 3px auto auto; padding: 3px; border-radius: 50%; background: var(--missing) }

@media (max-width: 64rem) {
  .bench { grid-template-columns: minmax(0, 1fr) }
}

@media (max-width: 40rem) {
  .bench > .card { padding: 0; border: 0; background: none; box-shadow: none }
  .gathering-tabs { flex-wrap: nowrap; overflow-x: auto; padding: 2px }
}
