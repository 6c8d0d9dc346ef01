.envelope {
  display: grid; flex: none; place-items: center; width: 2.125rem; height: 2.125rem;
  border: 1px dashed var(--input); border-radius: 50%; color: var(--muted-foreground);
}
.invite { display: grid; grid-template-columns: minmax(0, 1fr) auto; gap: .5rem; align-items: start; max-width: none }
.invite :global(.form-error) { grid-column: 1 / -1 }
.invite :global(.multi-select *) { overflow-wrap: anywhere; white-space: normal }
.invite :global([role=option]) { padding-block: .25rem }
