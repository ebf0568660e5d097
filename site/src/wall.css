svg { width: 100%; border-radius: var(--radius); background: light-dark(#d5eef7, #173646) }
.brick { fill: light-dark(#bd6248, #7d3f2f) }
.mortar { fill: none; stroke: light-dark(#ecd3bb, #4c2c22); stroke-width: 2.5 }
.coping { fill: light-dark(#8f8578, #6b6358) }
.grass { fill: light-dark(#7fb069, #3b5c33) }
.evidence { display: grid; gap: 0.4rem; margin: 0; padding: 0; list-style: none }
