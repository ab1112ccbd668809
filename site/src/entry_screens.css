form { max-width: none }
.columns { --column-width: 22rem; --gap: 2rem }
.stack { --gap: 1rem }

/* A refusal quotes what was typed, which may have no spaces. */
.wide { overflow-wrap: anywhere }
