.measure { display: grid; grid-template-columns: repeat(2, minmax(0, 1fr)); gap: 0.5rem }
.new-food { color: var(--primary-text) }
.preview { display: grid; gap: 0.15rem; margin: 0; overflow-wrap: anywhere }
.pasted, .second-amount { margin: 0; overflow-wrap: anywhere }
