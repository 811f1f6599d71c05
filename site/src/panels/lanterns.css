.lanterns { display: inline-flex }
.lantern { flex: none; width: 0.9em; height: 1.35em }

.glass { fill: #3b3862 }
.brass { fill: #5b5788; stroke: #5b5788; stroke-linejoin: round }
.flame { fill: none }

.lit { filter: drop-shadow(0 0 0.25em #ffb84dcc) }
.lit .glass { fill: #ffc447 }
.lit .brass { fill: #c47f2c; stroke: #c47f2c }
.lit .flame { fill: #fffbe8 }
