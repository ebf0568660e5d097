.shadow { fill: #0003 }
.china { fill: #fffdf8; stroke: var(--dish); stroke-width: 4 }
.well { fill: #f6efe1 }
.ribbon { fill: var(--dish) }
.food, .name { fill: var(--ink); font-weight: 700; text-anchor: middle }
.food { font-size: 40px }
.name { font-size: 16px }
