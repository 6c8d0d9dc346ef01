.placed { display: flex; flex: 1; align-items: center; gap: .5rem; min-width: 0 }
.placed .number { min-width: 2ch; text-align: end }
.placed bdi { overflow-wrap: anywhere }
.placed label { flex: none; margin-inline-start: auto; font-size: .85rem; font-weight: 400 }
.preview { --gap: .5rem }
