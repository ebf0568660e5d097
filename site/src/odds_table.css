.share { display: inline-grid; grid-template-columns: min(7rem, 22vw) 2.75rem; align-items: center; text-align: end }
.track { height: 0.7rem; overflow: hidden; border-radius: 3px; background: var(--muted) }
.bar { display: block; height: 100%; background: var(--dish) }
.odds { --background: var(--panel) }
