.history li { display: grid; justify-items: start; gap: .35rem }
.history li > div { max-width: 100% }
.history small { white-space: normal }
