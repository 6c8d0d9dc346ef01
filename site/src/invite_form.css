.invite { display: grid; grid-template-columns: minmax(0, 1fr) auto; gap: .5rem; align-items: start; max-width: none }
.invite :global(.form-error) { grid-column: 1 / -1 }
.invite :global(.multi-select *) { overflow-wrap: anywhere; white-space: normal }
.invite :global([role=option]) { padding-block: .25rem }
