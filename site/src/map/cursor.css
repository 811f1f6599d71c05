.keyboard { visibility: hidden; pointer-events: none }
:global(svg:focus) .keyboard { visibility: visible }

.cursor { fill: none; stroke: #fff; stroke-width: 4 }
.cost rect { fill: var(--cream) }
.cost text { fill: var(--night); font-size: 13px }
