.whereabouts > p { display: grid; flex: 1 1 16rem; max-width: none; margin: 0 }
.whereabouts strong { font: 600 1.2rem var(--font-heading) }
