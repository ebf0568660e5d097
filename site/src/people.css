.shirt-0 { --shirt: #d9483b }
.shirt-1 { --shirt: #2f7fc1 }
.shirt-2 { --shirt: #2e9468 }
.shirt-3 { --shirt: #8859c7 }
.shirt-4 { --shirt: #e08a1e }
.shirt-5 { --shirt: #cf4d8f }
.shirt-6 { --shirt: #178f9c }

.skin-0 { --skin: #f8d5b8; --hair: #b5541f }
.skin-1 { --skin: #c98d5e; --hair: #2a1a12 }
.skin-2 { --skin: #eebd94; --hair: #5a3820 }
.skin-3 { --skin: #a56c45; --hair: #1c1411 }
.skin-4 { --skin: #fbdfc8; --hair: #d9a536 }

.person { stroke-linecap: round; stroke-linejoin: round }
.leg { stroke: light-dark(#4a3b35, #a8988c); stroke-width: 4.5; transform-origin: 0 8px }
.shirt { fill: var(--shirt) }
.face { fill: var(--skin); stroke: #0002 }
.hair { fill: var(--hair) }
.eyes { stroke: var(--ink); stroke-width: 2.8 }
.mouth { fill: var(--ink); stroke: var(--ink); stroke-width: 1.4 }

@media (prefers-reduced-motion: no-preference) {
  .delighted { animation: hop 0.3s 12 alternate ease-out }
  .walking { animation: waddle 0.16s infinite alternate ease-in-out }
  .walking .leg { animation: stride 0.16s infinite alternate ease-in-out }
  .walking .leg.back { animation-direction: alternate-reverse }
}

@keyframes hop { to { translate: 0 -10px } }
@keyframes waddle { from { rotate: -4deg } to { rotate: 4deg; translate: 0 -3px } }
@keyframes stride { from { rotate: -28deg } to { rotate: 28deg } }
