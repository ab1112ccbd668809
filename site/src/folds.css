.book-folds { display: flex; flex-wrap: wrap; align-items: end; gap: 1rem 1.25rem }
.tile { margin: 0; max-width: 100%; text-align: center; break-inside: avoid }
.strips { display: flex; flex-wrap: wrap; justify-content: center; row-gap: .5rem }
.tile svg { display: block; max-width: 100% }
.tile text { font-size: 9px; text-anchor: middle; fill: var(--muted-foreground) }
.tile .upright { font-size: 7px; writing-mode: vertical-rl }
.tile figcaption { margin: 0; font: 1.05rem var(--font-heading); color: var(--foreground) }

/* Each flaw has a shape as well as a color, so that it can be told apart in a printout. */
.leaf { color: var(--input) }
.fold, .blade { fill: none; stroke: currentColor; stroke-width: var(--line, 1.5px); stroke-linecap: round }
path { vector-effect: non-scaling-stroke }
.blot, .flag { display: none }
.missing { color: var(--missing); stroke-dasharray: 2 5; --line: 2.25px }
.loose { color: var(--loose); --line: 3px }
.loose .fold { stroke-width: 1px; stroke-dasharray: 1 3 }
.stained .blot { display: inline; fill: var(--stained); opacity: .8 }
.endangered { color: var(--endangered); --line: 2.5px }
.endangered .flag { display: inline; fill: currentColor }

.legend { display: flex; flex-wrap: wrap; gap: .25rem 1.25rem; margin: 0; padding: 0; list-style: none }
.legend li { display: flex; align-items: center; gap: .4rem; margin: 0; font-size: .8rem; color: var(--muted-foreground) }
