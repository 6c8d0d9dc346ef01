.steps { display: flex; gap: .6rem; max-width: 36rem; padding: .25rem 0 .75rem; list-style: none; color: var(--muted-foreground) }
li { display: flex; flex: 1 1 auto; align-items: center; gap: .45rem; margin: 0; white-space: nowrap }
li:last-child { flex-grow: 0 }
li:not(:last-child)::after { content: ""; flex: 1; border-top: 1px solid var(--input); opacity: .6 }
.dot {
  display: grid; flex: none; place-items: center; width: 1.5rem; height: 1.5rem;
  border: 1px solid var(--input); border-radius: 50%; font-size: .8rem;
}
.done .dot { border-color: transparent; background: var(--selected); color: var(--primary-text) }
[aria-current] { color: var(--foreground); font-weight: 600 }
[aria-current] .dot { border-color: transparent; background: var(--primary); color: var(--primary-foreground) }

@media (width < 28rem) { .steps { gap: .35rem; font-size: .85rem } li { gap: .25rem } }
