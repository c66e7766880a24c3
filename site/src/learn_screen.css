.pairs, .steps { display: grid; gap: 1rem; padding: 0; list-style: none }

.pairs { grid-template-columns: repeat(auto-fit, minmax(18rem, 1fr)) }
.pairs li { display: flex; align-items: center; gap: 1.25rem }
.pairs p { display: grid }
.figure { display: grid; grid-template-columns: 2.75rem 2.75rem 2.25rem; gap: 0.5rem; align-items: center }

.steps { grid-template-columns: repeat(auto-fit, minmax(13rem, 1fr)); gap: 1.75rem; counter-reset: step }
.steps li { color: var(--muted-foreground) }
.steps b { color: var(--foreground) }
.steps li::before {
  counter-increment: step;
  content: counter(step);
  display: block;
  color: var(--primary-text);
  font: 1.75rem var(--font-heading);
}
