form { max-width: none }
aside { position: sticky; top: 4.5rem }
.checklist { display: grid; gap: .45rem; padding: 0; list-style: none }
.checklist li { display: flex; align-items: baseline; justify-content: space-between; gap: 1rem; margin: 0 }
.checklist li > span:first-child { overflow-wrap: anywhere }
.privacy { display: flex; align-items: start; gap: .5rem }
.privacy :global(svg) { flex: none; margin-top: .15rem }
.record { display: grid; grid-template-columns: repeat(auto-fill, minmax(15rem, 1fr)); gap: 1.25rem }
