svg { width: 100%; border-radius: var(--radius); background: light-dark(#d5eef7, #173646) }
.brick { fill: light-dark(#bd6248, #7d3f2f) }
.mortar { fill: none; stroke: light-dark(#ecd3bb, #4c2c22); stroke-width: 2.5 }
.coping { fill: light-dark(#8f8578, #6b6358) }
.grass { fill: light-dark(#7fb069, #3b5c33) }
.evidence { display: grid; gap: 0.4rem; margin: 0; padding: 0; list-style: none }
.light-beam { fill: #ffe9a3; opacity: 0.45 }
.way, .no-way { padding: 0.6rem 0.75rem; border-radius: var(--radius); background: var(--paper) }

.way {
  display: grid;
  grid-template-columns: minmax(0, 1fr);
  gap: 0.4rem;
  border: 2px solid var(--gold);
  background: light-dark(#fff5d1, #3a3018);
}

.way header, .way ol { display: flex; align-items: center; gap: 0.3rem }
.way header { justify-content: space-between }
.way h3 { font-family: var(--font-heading); font-size: 1.15rem }
.way button { flex: none }
.way ol { flex-wrap: wrap; padding: 0; list-style: none }
.way li { display: flex; max-width: 100% }
.way :is(h3, p, ol, li) { margin: 0 }

/* Even the longest way has to fit a phone's screen, along with the heading. */
@media (max-width: 30rem) {
  .way { padding: 0.5rem }
  .way p { line-height: 1.3 }
  .way :global(.tag) { font-size: 0.75rem }
}
