.pairs { display: grid; grid-template-columns: repeat(auto-fit, minmax(6.5rem, 1fr)); gap: 0.6rem }
.pairs > small, .basis { grid-column: 1 / -1 }
.basis .input { max-width: 7rem }
legend { font-weight: 700 }
small { color: var(--muted-foreground) }

.number-field input { width: 100%; min-width: 0; text-align: end }

.alert { margin: 0 }
.delete { margin-inline-end: auto; color: var(--destructive) }
