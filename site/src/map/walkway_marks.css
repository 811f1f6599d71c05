.chalk { stroke: #ffffff55; stroke-width: 24; stroke-dasharray: 4 5; stroke-linecap: butt }
.distance { fill: #fff3dcc0; font-size: 12px }
.plate { fill: var(--night) }
.plate + .distance { fill: var(--cream); font-size: 13px; font-weight: 700 }
