.review { width: 48rem }
h2 { outline: none }
