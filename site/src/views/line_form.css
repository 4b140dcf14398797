.measure { display: grid; grid-template-columns: repeat(2, minmax(0, 1fr)); gap: 0.5rem }
.pasted, .second-amount { margin: 0; overflow-wrap: anywhere }
