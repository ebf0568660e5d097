figure { margin: 0; display: grid; gap: 0.75rem; justify-items: center }
figcaption { max-width: 32rem; text-align: center; text-wrap: balance; overflow-wrap: anywhere }
.waters { margin: 0 0 0.25rem; color: var(--foreground); font-size: 1rem }
.pool { width: min(100%, max(22rem, 100vh - 17rem)); overflow: visible; user-select: none }

.swirl { fill: #bdf3ff14 }
.ripple { fill: none; stroke: #bdf3ff14; stroke-width: 3 }

.current path { stroke-linecap: round; stroke-linejoin: round }
.shaft { fill: none; stroke: var(--dish); stroke-width: 6 }
.tied .shaft { stroke-width: 4; stroke-dasharray: 7 9 }
.head { fill: var(--dish); stroke: var(--dish); stroke-width: 3 }
.bubbles { fill: none; stroke: #fff; stroke-width: 3.5; stroke-dasharray: 0 30 }

.score rect { fill: var(--dish) }
.score text { fill: var(--ink); font-size: 14px; font-weight: 700; text-anchor: middle }

@media (prefers-reduced-motion: no-preference) {
  .swirl { animation: whirl 36s linear infinite }
  .bubbles { animation: flow 0.9s linear infinite }
  .seat { transition: transform 0.5s }
  .current, .score { animation: surface 0.6s; transition: opacity 0.3s }
}

@keyframes whirl { to { rotate: 1turn } }
@keyframes flow { to { stroke-dashoffset: -30 } }
@keyframes surface { from { opacity: 0 } }

.faded { opacity: 0.22 }

.seat { cursor: pointer; outline: none }
.halo { fill: #fff3; stroke: #fff; stroke-width: 3; opacity: 0 }
.seat:hover .halo { opacity: 0.5 }
.seat[aria-pressed="true"] .halo { stroke: var(--gold); stroke-width: 5; opacity: 1 }
.seat.blocker .halo { fill: #ff4d3d55; stroke: #ff6b5c; opacity: 1 }
.seat:focus-visible .halo { stroke: #fff; stroke-dasharray: 8 6; opacity: 1 }
.mark circle { fill: var(--gold) }
.mark path { fill: #c22f20 }
.blocker .mark circle { fill: #e03a29 }
.blocker .mark path { fill: #fff }
