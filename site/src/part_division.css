header { flex-wrap: nowrap; }
.division { display: grid; grid-template-columns: minmax(0, 13rem) minmax(0, 1fr) 4rem; align-items: center; gap: 0 1rem }
.division :global(.field-error) { grid-column: 1 / -1; text-align: end }
.who { display: flex; align-items: center; gap: .6rem; line-height: 1.2; overflow-wrap: anywhere }
input { width: 100% }
input[inputmode] { font-variant-numeric: tabular-nums; text-align: end }
.balance { flex: none; font-variant-numeric: tabular-nums }

@media (width < 34rem) {
  .division { grid-template-columns: minmax(0, 1fr) 4rem }
  input[type=range] { grid-area: 2 / 1 / auto / -1 }
}
