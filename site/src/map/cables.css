.thick { --girth: 9px }
.thin { --girth: 3.5px }

.casing { stroke: #100f24cc; stroke-width: calc(var(--girth) + 4px) }
.core { stroke: var(--gauge); stroke-width: var(--girth) }
.dead .core { opacity: 0.55; stroke-dasharray: 5 14 }
.tag { fill: var(--night); stroke: var(--gauge); stroke-width: 1.2 }
.load { fill: var(--cream); font-size: 13px }
.cost rect { fill: var(--cream) }
.cost text { fill: var(--night); font-size: 13px }

.stroke { color: #fff; fill: none; stroke: currentColor }
.stroke.refused { color: #ff3450 }
.stroke path { stroke-width: 24; opacity: 0.4 }
.stroke circle { stroke-width: 2.5; stroke-dasharray: 5 7 }
.ring { stroke: #ff3450; stroke-width: 22; opacity: 0.7 }

.generator { fill: var(--night) }
.generator rect { fill: #f7c531; stroke: var(--night); stroke-width: 3 }
.frame { fill: none; stroke: var(--night); stroke-width: 3.5 }
.halo { fill: #f7c53133; stroke: #f7c53188; stroke-width: 1.5 }
.beacon { fill: none; stroke: var(--lamp); stroke-width: 3; animation: beckon 1.6s ease-out infinite }

.chalk { stroke: #ffffff55; stroke-width: 24; stroke-dasharray: 4 5; stroke-linecap: butt }
.distance { fill: #fff3dcc0; font-size: 12px }
.plate { fill: var(--night) }
.plate + .distance { fill: var(--cream); font-size: 13px; font-weight: 700 }

@keyframes beckon { to { scale: 1.7; opacity: 0 } }
