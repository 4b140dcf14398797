.panel { container-type: inline-size; padding: 0.6rem 0.7rem 0.7rem; overflow-x: auto; border: 2px solid; background: var(--card); break-inside: avoid }

h3 { margin: 0; font: 900 2.25rem / 1.05 var(--font-sans); letter-spacing: -0.04em }
.yield { margin: 0; padding: 0.15rem 0 0.45rem; border-bottom: 0.55rem solid; font-size: 0.875rem }

table { width: 100%; margin: 0; border-collapse: collapse; border-bottom: 0.3rem solid; font-size: 0.875rem }
th, td { height: auto; padding: 0.18rem 0; border: 0; color: inherit; text-align: end; vertical-align: middle }
thead th { padding: 0.4rem 0.25rem 0.3rem; font-size: 0.75rem; font-weight: 700; white-space: nowrap }

td { line-height: 1.2; white-space: normal }
tbody tr { border-top: 1px solid var(--input) }
tbody th { font-size: inherit; font-weight: 700; line-height: 1.15; text-align: start }
tbody td:first-of-type { font-weight: 700 }
.part th { padding-inline-start: 0.6rem; font-weight: 400 }

tr[data-nutrient="energy"] { border-bottom: 0.2rem solid }
tr[data-nutrient="energy"] :is(th, td:first-of-type) { font-size: 1.15rem; font-weight: 900; letter-spacing: -0.02em }

tr.incomplete { background: repeating-linear-gradient(135deg, var(--warning-soft) 0 6px, transparent 6px 10px) }
th small { display: block; color: var(--warning); font-size: 0.7rem; font-weight: 700 }

.footnote { margin: 0.45rem 0 0; font-size: 0.75rem; line-height: 1.35; overflow-wrap: anywhere }

@container (max-width: 20rem) {
  table { font-size: 0.78rem }
  thead th { padding-inline: 0.15rem; font-size: 0.66rem }
  tr[data-nutrient="energy"] :is(th, td:first-of-type) { font-size: 1rem }
  td :global(.figure) { padding-inline: 0.15rem }
}
