.history { display: grid; gap: 1rem; padding: 0; list-style: none }
.history li { margin: 0 }
blockquote { margin-block: .4rem; font: italic 1.05rem/1.4 var(--font-heading); white-space: pre-line; overflow-wrap: anywhere }
