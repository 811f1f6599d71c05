.lawn { fill: #2f6150 }
.tufts { fill: none; stroke: #448065; stroke-width: 1.5 }

.curb { stroke: #274b45; stroke-width: 33 }
.paving { stroke: #a08a76; stroke-width: 26 }
.joints { stroke: #0000000f; stroke-width: 26; stroke-dasharray: 0 16 2 0; stroke-linecap: butt }
.post { fill: var(--night); stroke: #d9d0c4; stroke-width: 2.5 }

.basin { fill: #3789a8; stroke: #c2ae96; stroke-width: 9 }
.ripple { fill: none; stroke: #bdeeff88; stroke-width: 2; stroke-dasharray: 14 10 }
.spout { fill: #e3f8ff }

.tide-edge { stroke: #6aa5c9; stroke-width: 46 }
.tide { stroke: #1f5590; stroke-width: 41 }
.wave { fill: none; stroke: #a8d8f0; stroke-width: 2.5 }
.audience-edge { stroke: #a8803c; stroke-width: 37 }
.audience { stroke: #6b2040; stroke-width: 32 }

.dusk { fill: #0d0c33; transition: opacity 0.5s linear }
