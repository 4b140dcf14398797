.backup { display: flex; flex-wrap: wrap; justify-content: center; gap: 0.25rem 1rem; margin-top: 2rem; color: var(--muted-foreground); text-align: center }
