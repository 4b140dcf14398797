.stream { position: relative; align-self: stretch }
svg { position: absolute; inset-inline: 0; width: 100% }

/* Each stretch overlaps the next by a pixel, so that no seam shows. */
.stretch { top: 0; height: calc(100% + 1px) }
.stream:has(.plate) .stretch { height: calc(100% - 1.6rem) }

.trunk { fill: var(--food) }
.ripples { stroke: #fff5; stroke-width: 2.5; stroke-linecap: round }
.fat { fill: var(--fat) }
.scraps { fill: var(--scraps) }
.water { fill: var(--water) }
.gain { transform: translateY(100px) scaleY(-1) }

.pot, .plate { fill: light-dark(#3a3330, #d9d0c8) }
.pot { bottom: -3px; z-index: 1 }
.plate { bottom: 0.75rem }
.steam { fill: none; stroke: var(--water); stroke-width: 2; stroke-linecap: round }
