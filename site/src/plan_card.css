.bar { display: flex; gap: 2px; height: .5rem; overflow: hidden; border-radius: 1rem }
.bar span { background: var(--part-color) }
.weights { display: grid; gap: .4rem; padding: 0; list-style: none }
.weights li { display: flex; align-items: baseline; gap: .55rem; margin: 0 }
.name { flex: 1; overflow-wrap: anywhere }
