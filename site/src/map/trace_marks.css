.way { stroke: var(--cream); stroke-width: 24 }
.stripes { stroke: #e2560a; stroke-width: 32; stroke-dasharray: 7 5; stroke-linecap: butt }

.leg { fill: var(--night); font-size: 14px; font-weight: 700; pointer-events: none }
.leg rect { fill: var(--cream); stroke: var(--night); stroke-width: 1.5 }
.swap rect { fill: var(--thick) }
.costliest { fill: #fff }
.costliest rect { fill: #b3122e; stroke: #fff }
