.door { stroke: #5b3a22; stroke-linejoin: round }
.doorway { fill: #ffe9a3; stroke-width: 5 }
.leaf { fill: #2e9468; stroke-width: 2 }
.knob { fill: var(--gold) }
