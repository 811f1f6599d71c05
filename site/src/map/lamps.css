.glow { transition: r 0.35s, opacity 0.35s }
.string { stroke-width: 9 }
.bulbs { stroke: var(--night); stroke-width: 5; stroke-dasharray: 0 11 }
.bulbs.trading { stroke: #fff6d0 }

.lamp { color: var(--cream) }
.housing { fill: var(--night); stroke-width: 3 }
.glass { fill: #45406a; transition: fill 0.3s }
.level { fill: none; stroke-width: 4; stroke-linecap: butt; transition: stroke-dasharray 0.35s }
.mark { stroke: #fff; stroke-width: 2.5 }
text { font-size: 15px; font-weight: 700; letter-spacing: -0.04em; fill: currentColor }

.lamp.closed { color: #8b86b4 }
.closed .glass { fill: #211e38 }
.closed .mark { display: none }

.lamp.unwired { color: var(--cream) }

.lamp.trading { color: #3d2200 }
.trading .glass { fill: #fff0b8 }
.trading .level { stroke: var(--lamp) }

.too_dim .glass { fill: #7d1f2e; animation: gutter 1.1s infinite alternate }
.too_dim .level { stroke: var(--alarm) }

@keyframes gutter { to { opacity: 0.55 } }
