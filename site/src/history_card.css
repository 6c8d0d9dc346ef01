.history { display: grid; gap: 1rem; padding: 0; list-style: none }
p { margin: 0 }
.history li { margin: 0 }
