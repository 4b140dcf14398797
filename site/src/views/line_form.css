.measure { display: grid; grid-template-columns: repeat(2, minmax(0, 1fr)); gap: 0.5rem }
.new-food { justify-self: start; align-self: start; margin-top: -0.5rem }
.preview { display: grid; gap: 0.15rem; margin: 0; overflow-wrap: anywhere }
.pasted { margin: 0; overflow-wrap: anywhere }
