.welcome {
  display: grid; grid-template-columns: minmax(0, 34rem) minmax(0, 24rem); gap: 3rem 5rem;
  place-content: center; align-items: center; min-height: 100dvh; padding: 2rem 1.25rem;
}
.pitch { display: grid; gap: 1.75rem }
.wordmark {
  display: flex; align-items: center; gap: .5rem;
  color: var(--primary-text); font: 600 1.35rem var(--font-heading);
}
h1 { font-size: clamp(1.9rem, 4vw, 2.9rem); line-height: 1.12 }
ol { display: grid; gap: 1.1rem; margin: 0; padding: 0; list-style: none; counter-reset: step }
li { display: grid; grid-template-columns: 2.25rem 1fr; margin: 0; color: var(--muted-foreground) }
li::before {
  counter-increment: step; content: counter(step); grid-row: span 2;
  color: var(--primary-text); font: italic 1.6rem/1 var(--font-heading);
}
strong { color: var(--foreground) }

@media (width < 52rem) { .welcome { grid-template-columns: minmax(0, 24rem) } }
