.stages { display: grid; grid-template-columns: minmax(0, 1fr); gap: 1rem }

.stage {
  display: flex;
  flex-direction: column;
  gap: 0.85rem;
  padding: clamp(0.75rem, 1.5vw, 1.15rem);
  border: 1px solid var(--border);
  border-radius: 0.9rem;
  background: var(--card);
}

.stage > header { display: grid; grid-template-columns: auto 1fr; align-items: center; column-gap: 0.7rem }
.stage > header p { margin: 0; color: var(--muted-foreground); font-size: 0.8125rem }
h2 { margin: 0; font: 700 1.3rem / 1.2 var(--font-heading) }

.step {
  grid-row: span 2;
  display: grid;
  place-items: center;
  width: 2.1rem;
  aspect-ratio: 1;
  border-radius: 50%;
  background: var(--selected);
  color: var(--primary-text);
  font-weight: 700;
}

.comparison { color: var(--muted-foreground); font-size: 0.8125rem; text-align: center }
.comparison b { color: var(--foreground) }

.method { grid-column: 1 / -1 }
textarea { max-height: none; line-height: 1.7 }

@media (min-width: 50rem) {
  .stages { grid-template-columns: repeat(2, minmax(0, 1fr)) }
  .stage:nth-child(3) { grid-area: 1 / 2 / span 2; position: sticky; top: 1rem; align-self: start }
}

@media (min-width: 75rem) {
  .stages { grid-template-columns: minmax(0, 1.1fr) minmax(0, 0.95fr) minmax(0, 1.05fr) }
  .stage:nth-child(3) { grid-area: auto; position: static; align-self: auto }
}
