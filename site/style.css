@import "stet/look";

/* The build works out the page's colors from this one. `stet doc PAGE-PARTS.look` has the other settings, and the classes. */
@palette { color: #8a2b3d; gray: warm }

/* Titles and bylines are set as a journal would set them. */
:root {
  --font-heading: "Iowan Old Style", Charter, "Bitstream Charter", Georgia, "Liberation Serif", serif;
  --font-size: 15px;
}
h1, h2 { overflow-wrap: anywhere }
.shell { background: var(--sidebar) }
.shell > main:not(.narrow) { max-width: 70rem; margin-inline: auto }
.brand { color: var(--primary-text); font: 600 1.25rem var(--font-heading) }
.back { display: flex; align-items: center; gap: .35rem; width: fit-content; color: var(--muted-foreground); text-decoration: none }
.back:hover { color: var(--foreground) }

.sign-in { width: 100%; max-width: 24rem; margin-inline: auto }
.signed-out { visibility: hidden }
.sign-in-again { width: 26rem; border: 0; background: none; box-shadow: none }
.sign-in-again[open] { display: grid; gap: 1rem }
.sign-in-again > .row { order: -1 }
.sign-in-again::backdrop { background: var(--background) }
fieldset[name=code] { display: contents }
