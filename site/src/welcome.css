.welcome { display: grid; justify-items: center; gap: .5rem; text-align: center }
.welcome :global(svg) { width: 12rem }
.welcome :global(figcaption) { display: none }
h1 { margin: 0; font-size: 2.6rem }
