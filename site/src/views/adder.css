.offer { flex: 1; display: flex; justify-content: space-between; align-items: baseline; gap: 1rem }
.offer small { color: var(--muted-foreground); white-space: nowrap }
.adder { display: grid }
