.byline { font: clamp(1.3rem, 2.4vw, 1.7rem)/1.4 var(--font-heading); overflow-wrap: anywhere }
.byline span { display: inline-block }
sup { color: var(--primary-text); line-height: 0 }
.byline, .footnote { margin: 0 }
.footnote { padding-top: .35rem; font: italic 1rem var(--font-heading) }

@media print { .copy { display: none } }
