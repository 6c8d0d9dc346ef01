form p { margin: 0 }
.preview { --gap: .5rem }

/* On a phone, the checkbox goes below a long name. */
.placed { display: flex; flex: 1; flex-wrap: wrap; align-items: center; gap: .25rem .5rem; min-width: 0 }
.name { display: flex; gap: .5rem; overflow-wrap: anywhere }
.number { flex: none; min-width: 2ch; text-align: end }
.placed label { margin-inline-start: auto; font-size: .85rem; font-weight: 400 }
