.food-table {
  --background: var(--card);
  display: grid;
  grid-template-columns: minmax(0, 1fr);
  gap: 1rem;
  padding: clamp(0.75rem, 2vw, 1.5rem);
  border: 1px solid var(--border);
  border-radius: 0.9rem;
  background: var(--card);
}

h2 { margin: 0; font: 700 1.75rem / 1.2 var(--font-heading) }
.row-link { font-weight: 600; cursor: pointer }
