form { max-width: none }
.columns { --column-width: 22rem; --gap: 2rem }
.stack { --gap: 1rem }
