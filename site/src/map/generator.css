.generator { fill: var(--night) }
.generator rect { fill: #f7c531; stroke: var(--night); stroke-width: 3 }
.frame { fill: none; stroke: var(--night); stroke-width: 3.5 }
.halo { fill: #f7c53133; stroke: #f7c53188; stroke-width: 1.5 }
.beacon { fill: none; stroke: var(--lamp); stroke-width: 3; animation: beckon 1.6s ease-out infinite }

@keyframes beckon { to { scale: 1.7; opacity: 0 } }
