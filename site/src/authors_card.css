.envelope {
  display: grid; flex: none; place-items: center; width: 2.125rem; height: 2.125rem;
  border: 1px dashed var(--input); border-radius: 50%; color: var(--muted-foreground);
}
