.history { display: grid; gap: 1rem; padding: 0; list-style: none }
p { margin: 0 }
.history li { margin: 0 }
blockquote { margin: .4rem 0 0; padding-inline-start: .75rem; border-inline-start: 2px solid var(--border); font: italic 1.05rem/1.4 var(--font-heading); white-space: pre-line; overflow-wrap: anywhere }
