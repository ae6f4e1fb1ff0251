polygon { stroke-width: 0.7; stroke-linejoin: round }
.block { fill: currentColor; stroke: currentColor }
.words { stroke: #4a4552; stroke-width: 1.8 }
.biro { stroke: var(--biro); stroke-width: 1.4 }
.white { stroke: #fff; stroke-width: 1.4 }
.seal { color: var(--department) }
.edges { stroke: #8d8368; stroke-width: 0.8 }
