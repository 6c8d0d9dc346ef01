.byline { font: clamp(1.3rem, 2.4vw, 1.7rem)/1.4 var(--font-heading) }
.marked-name { display: inline-block; overflow-wrap: anywhere }

/* A comma hangs in its box's padding, so it still fits after a long name that fills its last line. */
.marked-name:not(:last-child) { padding-inline-end: .33em }
.comma { letter-spacing: -.33em }

sup { color: var(--primary-text); line-height: 0 }
.byline, .footnote { margin: 0 }
.footnote { padding-top: .35rem; font: italic 1rem var(--font-heading) }

@media print { .copy { display: none } }
