.figure {
  display: inline-block;
  width: auto;
  padding: 0.3rem 0.25rem;
  border-radius: 0.3rem;
  font-variant-numeric: tabular-nums;
  text-align: inherit;
  white-space: inherit;
  cursor: pointer;
}

@media screen {
  .figure { text-decoration: underline dotted var(--input); text-underline-offset: 0.25em }
  .figure.incomplete { color: var(--warning) }
  .figure:hover { background: var(--selected) }
  .figure[aria-expanded="true"] { background: var(--primary); color: var(--primary-foreground); text-decoration: none }
}

/* A popover inherits from the figure that it's drawn beside, which may be large or bold. */
.ranking {
  display: grid;
  gap: 0.75rem;
  font: 400 0.875rem / 1.35 var(--font-sans);
  letter-spacing: normal;
  color: var(--foreground);
  text-align: start;
  white-space: normal;
}

h3 { display: flex; justify-content: space-between; gap: 1rem; margin: 0; font: 700 1.15rem / 1.2 var(--font-heading) }
h3 :last-child { white-space: nowrap }
p, ol, ul { margin: 0; padding: 0; list-style: none }

ol { display: grid; gap: 0.5rem }
ol li { display: grid; grid-template-columns: 1fr auto 2.25rem; align-items: baseline; gap: 0.15rem 0.5rem; margin: 0 }
ol small { text-align: end; color: var(--muted-foreground) }
.name { overflow-wrap: anywhere }
.track { grid-column: 1 / -1; height: 0.375rem; border-radius: 1rem; background: var(--secondary) }
.bar { display: block; min-width: 2px; height: 100%; border-radius: inherit; background: var(--food) }
.none-from { color: var(--muted-foreground); font-size: 0.8125rem }

.gaps, .doubt { padding: 0.5rem 0.65rem; border-radius: 0.4rem; background: var(--warning-soft) }
.gaps li { display: flex; justify-content: space-between; align-items: baseline; gap: 1rem; margin-top: 0.25rem }
.gaps b { overflow-wrap: anywhere }
