ul { display: flex; flex-wrap: wrap; gap: .5rem 1.5rem; margin: .5rem 0 0; padding: 0; list-style: none }
li { display: flex; align-items: center; gap: .5rem; margin: 0 }
