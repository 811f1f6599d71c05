svg { display: block; width: 100%; min-height: 3rem }

@media (max-height: 740px) {
  svg { height: 3rem }
}

.moving { transition: translate 0.5s linear, opacity 0.5s linear }
.silhouette { fill: #0d0c22 }
.swell { stroke: #ffffff22; stroke-width: 1.5; stroke-dasharray: 26 58 12 41; stroke-linecap: round }
.windows { stroke: var(--lamp); stroke-width: 6; stroke-dasharray: 4 7 }
