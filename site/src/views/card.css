.card-buttons { display: flex; flex-wrap: wrap; justify-content: center; gap: 0.5rem; margin-block: 0.5rem 1rem }

.recipe-card { container-type: inline-size }

@media screen {
  .recipe-card {
    max-width: 56rem;
    margin-inline: auto;
    padding: clamp(0.75rem, 4vw, 3rem);
    border-radius: 0.25rem;
    background: var(--card);
    box-shadow: 0 1px 2px #0002, 0 12px 32px -12px #0004;
  }
}

h2 {
  margin: 0 0 1.5rem;
  padding-bottom: 0.75rem;
  border-bottom: 3px double var(--food);
  font: 700 clamp(1.6rem, 5cqw, 2.4rem) / 1.15 var(--font-heading);
}

h3 {
  margin: 1.5rem 0 0.4rem;
  color: var(--primary-text);
  font-size: 0.75rem;
  letter-spacing: 0.1em;
  text-transform: uppercase;
  break-after: avoid;
}

h3:first-child { margin-top: 0 }
h2, li, .as-written { overflow-wrap: anywhere }

.halves { display: grid; grid-template-columns: minmax(0, 1fr); gap: 1.5rem 2.25rem }

@container (min-width: 40rem) {
  .halves { grid-template-columns: minmax(0, 1fr) 23rem }
}

li, .as-written { break-inside: avoid }
ul { margin: 0; padding: 0; list-style: none }
ul li { display: grid; grid-template-columns: 4.5rem 1fr auto; gap: 0.5rem; margin: 0; padding-block: 0.25rem; border-bottom: 1px solid var(--border) }
ul .heading, ul .as-pasted { display: block }
ul .heading { break-after: avoid }
ul .heading:not(:first-child) { padding-top: 0.9rem }
h4 { margin: 0; font: 700 1.1rem / 1.3 var(--font-heading) }
small { color: var(--muted-foreground) }

ol, .as-written { margin: 0; font: 1.0625rem / 1.4 var(--font-heading) }
ol { padding-inline-start: 1.4rem }
ol li, .as-written { margin-block: 0 0.4rem }
.as-written { white-space: pre-wrap }
ol li::marker { color: var(--primary-text); font-weight: 700 }
