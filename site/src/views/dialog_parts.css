.preview { display: grid; gap: 0.15rem; margin: 0; overflow-wrap: anywhere }
