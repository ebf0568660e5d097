svg { width: 100%; border-radius: var(--radius); user-select: none }
text { font-weight: 700; text-anchor: middle }

.wall { fill: light-dark(#12566b, #0c3747) }
.boards { fill: light-dark(#f3e2c3, #4d5560) }
.tiles { fill: light-dark(#d9e4e6, #2c333b) }
.seam { stroke: #0000000f; stroke-width: 2 }
.check { fill: #d9483b80 }
.bunting, .confetti { fill: var(--dish) }
.rug { fill: var(--dish); fill-opacity: 0.38; stroke: var(--dish); stroke-width: 4 }

.count circle { fill: #fff2 }
.count text { fill: #fff; font-size: 34px }
.count.won circle { fill: var(--gold) }
.count.won text { fill: var(--ink) }

.pickable { cursor: pointer }
.beaten { opacity: 0 }
.shadow { fill: #0002 }
.voter-name { fill: var(--foreground); font-size: 12px }
.sign path { stroke: #8a6a48; stroke-width: 2.5 }
.sign circle { fill: #fffdf8; stroke: var(--dish); stroke-width: 4.5 }
.sign.wordy circle { stroke: #8a6a48; stroke-width: 1.2 }
.sign text { fill: var(--ink); font-size: 17px }
.sign.wordy text { font-size: 12px }
.legend { fill: var(--foreground); opacity: 0.8; font-size: 12px; font-weight: 400 }
.crown { fill: var(--gold); stroke: #a86f00; stroke-width: 2.5; stroke-linejoin: round }
.confetti { transform-box: fill-box; transform-origin: center }

/* Otherwise squeezing a name would change the width that's measured, over and over. */
.measured { text-rendering: geometricPrecision }

@media (max-width: 30rem) { .voter-name { font-size: 15px } }

@media (prefers-reduced-motion: no-preference) {
  .voter { transition: transform 1.4s ease-in-out }
  .served { transition: transform 0.6s, opacity 0.6s }
  .rug { transition: fill 0.5s, stroke 0.5s }
  .camp, .count { animation: appear 0.35s }
  .crown { animation: descend 0.6s 0.5s backwards }
  .confetti { animation: flutter 2.6s linear }
}

@keyframes appear { from { opacity: 0 } }
@keyframes descend { from { translate: 0 -50px } }
@keyframes flutter { to { translate: 20px 410px; rotate: 2turn } }
