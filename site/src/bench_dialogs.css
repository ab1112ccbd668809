.review { width: 48rem }
h2 { outline: none }
.review .primary { max-width: 100%; height: auto; white-space: normal }
