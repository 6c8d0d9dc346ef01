.byline { font: clamp(1.3rem, 2.4vw, 1.7rem)/1.4 var(--font-heading); overflow-wrap: anywhere }
