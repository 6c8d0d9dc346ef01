.title { min-height: 0; font: 1.15rem var(--font-heading); resize: none }
.parts { display: grid; gap: .5rem }
.parts > button { justify-self: start }
.part { display: grid; grid-template-columns: 1fr 4.5rem 3.25rem 2.25rem; gap: .5rem; align-items: start }
.part input { width: 100% }
.part output { padding-top: .4rem; color: var(--muted-foreground); font-variant-numeric: tabular-nums; text-align: end }
.headings { font-weight: 500 }
.headings span:last-child { text-align: end }
