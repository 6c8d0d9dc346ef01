.chart { display: grid; grid-template-columns: auto fit-content(35%) 1fr auto; gap: .7rem .75rem; padding: 0; list-style: none }
li { display: grid; grid-column: 1 / -1; grid-template-columns: subgrid; align-items: center; margin: 0 }
.name { line-height: 1.2; overflow-wrap: anywhere }
.bar { display: flex; gap: 1px; height: 1.4rem; overflow: hidden; border-radius: 4px }
.bar span { background: var(--part-color) }
.bar.whole { background: var(--chart-1) }
.share { font-weight: 600; text-align: end }

/* A tie is drawn in the gap between the two authors. */
.tie {
  display: flex; grid-column: 2 / -1; align-items: center; gap: .5rem; margin-bottom: -.55rem; padding-top: .15rem;
  color: var(--warning); font-size: .75rem; font-weight: 600;
}
.tie::before, .tie::after { content: ""; flex: 1; border-top: 1px dashed var(--warning-mark) }
