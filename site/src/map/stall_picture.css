.inside { fill: #45406a; stroke: #2a1c1c; stroke-width: 3; transition: fill 0.3s }
.counter { fill: #221a2c; stroke: #5c4a58; stroke-width: 1.5 }
.awning { opacity: 0.8 }
.signboard { fill: var(--night) }
.dish { color: #c4bfe4 }

text { fill: var(--cream) }
.name { font-size: 15px; font-weight: 700; stroke: #100f24aa; stroke-width: 3; paint-order: stroke }
.draw { font-size: 16px; font-weight: 700 }
.hours { font-size: 13.5px; fill: #ded6ee }

.closed .inside { fill: #211e38 }
.closed .dish { color: #76719c }
.closed .awning { opacity: 0.45 }

.trading .inside { fill: #ffcf70 }
.trading .dish { color: #5a2a10 }
.trading .awning { opacity: 1 }
.trading .counter { fill: #4d2c1c; stroke: #c98d48 }
