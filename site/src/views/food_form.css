.pairs { display: grid; grid-template-columns: repeat(auto-fit, minmax(12rem, 1fr)); gap: 0.4rem 1.25rem }
.pairs > small, .basis { grid-column: 1 / -1 }
.piece { grid-column: -2 }
legend { font-weight: 700 }
small { color: var(--muted-foreground) }

.number-field { display: grid; grid-template-columns: minmax(0, 1fr) 6.5rem; align-items: center; gap: 0.4rem }
.number-field input { width: 100%; min-width: 0; text-align: end }

.alert { margin: 0 }
.delete { margin-inline-end: auto; color: var(--destructive) }
