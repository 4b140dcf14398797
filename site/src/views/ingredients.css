.ingredient {
  flex: 1;
  display: grid;
  grid-template-columns: 3.4rem 5.2rem minmax(0, 1fr) auto;
  align-items: center;
  gap: 0.3rem;
}

input { padding-inline: 0.25rem; text-align: center }
input, select { width: 100%; min-width: 0 }
select { padding-inline: 0.45rem 1.4rem }

.about { display: grid; justify-items: start; padding-inline-start: 0.3rem; line-height: 1.25; overflow-wrap: anywhere }
.name { font-weight: 600 }
.buttons { display: flex }
small { color: var(--muted-foreground); font-size: 0.75rem }
.second-amount { color: var(--warning) }
.gap { color: var(--warning); font-size: 0.75rem; text-align: start; text-decoration: underline; white-space: normal }

.heading, .waiting { flex: 1; display: grid; grid-template-columns: minmax(0, 1fr) auto; align-items: center; gap: 0.3rem; line-height: 1.25; overflow-wrap: anywhere }
.heading .name { margin: 0; color: var(--primary-text); font: 700 1.1rem / 1.2 var(--font-heading) }
.waiting { padding: 0.4rem 0 0.4rem 0.5rem; border-inline-start: 3px solid var(--warning); border-radius: 0.3rem; background: var(--warning-soft) }
.reason { display: block; color: inherit }
.reason b { color: var(--warning) }

/* On a phone, the name has a line to itself. */
@media (max-width: 28rem) {
  .ingredient { padding-bottom: 0.2rem; row-gap: 0.1rem }
  .about { display: contents }
  .about .name { grid-area: 1 / 1 / auto / 4 }
  .counted-as { grid-area: 2 / 1 / auto / -1; padding-bottom: 0.2rem }
  .ingredient .buttons { grid-area: 1 / 4 }
  .weights { grid-column: 3 / -1; padding-inline-start: 0.2rem }
  .second-amount, .gap { grid-column: 1 / -1; justify-self: start }
}
