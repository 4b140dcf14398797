.sources { display: grid; gap: 2px }
.sources label { display: flex; align-items: center; gap: 0.6rem; width: auto; padding: 0.25rem 0.5rem; border-radius: 0.3rem }
.sources label:has(:checked) { background: var(--selected) }
.sources span { flex: 1; overflow-wrap: anywhere }
.sources small { white-space: nowrap }

.amount { display: grid; grid-template-columns: 5.5rem minmax(0, 1fr); align-items: end; gap: 0.5rem }
.preview { margin: 0 }
