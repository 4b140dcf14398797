.sources { display: grid; gap: 2px }
.sources label { display: flex; align-items: center; gap: 0.6rem; width: auto; padding: 0.25rem 0.5rem; border-radius: 0.3rem }
.sources label:has(:checked) { background: var(--selected) }
.sources div { flex: 1; display: grid; line-height: 1.25; overflow-wrap: anywhere }
.sources i { color: var(--muted-foreground); font-size: 0.8rem; font-weight: 400 }
.sources small { white-space: nowrap }

.amount { display: grid; grid-template-columns: 5.5rem minmax(0, 1fr); align-items: end; gap: 0.5rem }
