.moves { display: flex; flex-wrap: wrap; gap: .25rem 1.1rem; margin: 0; padding: 0; list-style: none; font-size: .9rem }
.moves li { display: flex; align-items: center; gap: .25rem; min-width: 0; margin: 0 }
.moves .up { color: var(--primary-text) }
.why p { margin: 0; font-weight: 600 }
