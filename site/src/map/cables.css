.thick { --girth: 9px }
.thin { --girth: 3.5px }

.casing { stroke: #100f24cc; stroke-width: calc(var(--girth) + 4px) }
.core { stroke: var(--gauge); stroke-width: var(--girth) }
.dead .core { opacity: 0.55; stroke-dasharray: 5 14 }
.tag { fill: var(--night); stroke: var(--gauge); stroke-width: 1.2 }
.load { fill: var(--cream); font-size: 13px }

.stroke { color: #fff; fill: none; stroke: currentColor }
.stroke.refused { color: #ff3450 }
.stroke path { stroke-width: 24; opacity: 0.4 }
.stroke circle { stroke-width: 2.5; stroke-dasharray: 5 7 }
.ring { stroke: #ff3450; stroke-width: 22; opacity: 0.7 }
