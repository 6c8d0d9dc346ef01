.papers { display: grid; gap: .75rem; padding: 0; list-style: none }
.papers li {
  position: relative; display: flex; flex-wrap: wrap; align-items: center; gap: .75rem 1.5rem; margin: 0;
}
.papers .invitation { background: var(--selected) }
.papers li:has(a):hover { border-color: var(--ring) }
.papers li > div:first-child { display: grid; flex: 1 1 20rem; gap: .25rem; min-width: 0 }
.papers h2, .papers p { margin: 0 }
.papers .row { --gap: 1rem }
.papers h2 a { color: inherit; text-decoration: none }
.papers h2 a::after { content: ""; position: absolute; inset: 0 }
