.ledger { margin: 0; padding: 0; font-size: 0.8rem }
.ledger :global(:is(td, th)) { height: 1.95rem; padding: 0 0.45rem; font-size: 0.8rem }

.cook { display: flex; align-items: center; justify-content: start; gap: 0.35rem; width: 100%; min-height: 1.85rem; opacity: 1 }
.cook:not([aria-disabled="true"]) { text-decoration: underline dotted var(--haze); text-underline-offset: 0.2em }
.cook[aria-current="true"] { color: var(--lamp); text-decoration: underline 2px }
.cook :global(svg) { flex: none; width: 1rem; height: 1rem }

.strip { display: block; width: 100%; min-width: 4.5rem; height: 1.1rem; overflow: visible }
.strip path { stroke-width: 2; shape-rendering: crispEdges }
.open { stroke: #5b5788 }
.traded { stroke: var(--lamp) }
.strip .lost { stroke: var(--alarm); stroke-width: 1 }
.strip .now { stroke: #fff; stroke-width: 1px; vector-effect: non-scaling-stroke }
