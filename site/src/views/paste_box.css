textarea { height: min(16rem, 40dvh); max-height: none }
.alert { margin: 0; overflow-wrap: anywhere }
