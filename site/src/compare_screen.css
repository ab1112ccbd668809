.side { --gap: .4rem }
.outcome { font-size: 1.1rem }
