.most { font-weight: 700 }

/* The names stay in view as the table scrolls, so they have to leave room for any one part. */
.who { display: block; width: max-content; max-width: min(34vw, 16rem); overflow-wrap: anywhere; white-space: normal }
.card :global(thead th) { max-width: min(34vw, 16rem); overflow-wrap: break-word; white-space: normal }
