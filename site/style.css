@import "stet/look";

/* The build works out the page's colors from this one. `stet doc PAGE-PARTS.look` has the other settings, and the classes. */
@palette { color: #27477f; gray: warm }

/* Titles and bylines are set as a journal would set them. */
:root {
  --font-heading: "Iowan Old Style", Charter, "Bitstream Charter", Georgia, "Liberation Serif", serif;
  --font-size: 15px;
}

/* Any sentence may have a long name or an address in it, which has to be read whole. */
h1, h2, p, small { overflow-wrap: anywhere }
.shell { background: var(--sidebar) }
.shell > main:not(.narrow) { max-width: 70rem; margin-inline: auto }
.brand { color: var(--primary-text); font: 600 1.25rem var(--font-heading) }
.back { display: flex; align-items: center; gap: .35rem; width: fit-content; color: var(--muted-foreground); text-decoration: none }
.back:hover { color: var(--foreground) }

.sign-in { width: 100%; max-width: 24rem; margin-inline: auto }
.signed-out { visibility: hidden }
.sign-in-again { width: 26rem; border: 0; background: none; box-shadow: none }
.sign-in-again[open] { display: grid; gap: 1rem }
.sign-in-again > .row { order: -1 }
.sign-in-again::backdrop { background: var(--background) }
fieldset[name=code] { display: contents }
.card > header { display: flex; flex-wrap: wrap; align-items: center; justify-content: space-between; gap: .5rem 1rem }
.card h2 { font: 600 1.3rem/1.25 var(--font-heading) }
.card.stack { --gap: .85rem }
.card.stack > header { margin: 0 }
.shell form.card { max-width: none }

/* A paper's screens have what's happening now on the left, and its facts on the right. */
.with-aside { display: grid; grid-template-columns: minmax(0, 1fr) 20rem; gap: 1.25rem; align-items: start }
.with-aside > * { display: grid; grid-template-columns: minmax(0, 1fr); gap: 1.25rem }
@media (width < 60rem) { .with-aside { grid-template-columns: minmax(0, 1fr) } }

/* Each part of the work has the same color wherever it's drawn. */
.swatch { display: inline-block; flex: none; width: .7em; height: .7em; border-radius: 2px; background: var(--part-color) }
.part-0 { --part-color: #3f6fb0 }
.part-1 { --part-color: #b9515f }
.part-2 { --part-color: #dba13a }
.part-3 { --part-color: #4f9d7e }
.part-4 { --part-color: #8570b8 }
.part-5 { --part-color: #d9784a }
.part-6 { --part-color: #6fb7c9 }
.part-7 { --part-color: #9aa545 }
.part-8 { --part-color: #d489ab }
.part-9 { --part-color: #5a6b85 }
.part-10 { --part-color: #a3805a }
.part-11 { --part-color: #a6a29b }

.people { display: grid; gap: .75rem; padding: 0; list-style: none }
.people > li { display: flex; flex-wrap: wrap; align-items: center; justify-content: end; gap: .25rem .65rem; margin: 0 }
.people > li > div:first-of-type { display: grid; flex: 1 1 8rem; min-width: 0; line-height: 1.3 }
.people .name { overflow-wrap: anywhere }
.people small { color: var(--muted-foreground) }

/* An author's reason for ending a round, or for a suggestion. */
blockquote { margin: .4rem 0 0; padding-inline-start: .75rem; border-inline-start: 2px solid var(--border); font: italic 1.05rem/1.4 var(--font-heading); white-space: pre-line; overflow-wrap: anywhere }

/* The card that says what happens next. */
.card.next { border-inline-start: 3px solid var(--primary) }
.card .eyebrow {
  color: var(--muted-foreground); font: 600 .75rem var(--font-sans); letter-spacing: .06em; text-transform: uppercase;
}
.card.settled { border-inline-start-color: var(--success-mark) }
.card.settled .eyebrow { color: var(--success) }
