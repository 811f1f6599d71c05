.toolbar { display: flex; flex-wrap: wrap; align-items: center; gap: 0.5rem; padding-block: 0.5rem }

.tool {
  height: 3.4rem;
  border: 2px solid var(--line);
  background: var(--panel);
  color: var(--cream);
}

.tool[aria-pressed="true"] {
  border-color: var(--gauge, var(--cream));
  background: color-mix(in srgb, var(--gauge, var(--cream)) 16%, var(--panel));
}

.reel { gap: 0.6rem; justify-content: start; width: 11.25rem; padding-inline: 0.5rem; text-align: start }
.reel svg { flex: none; width: 2.4rem; height: 2.4rem; transition: rotate 0.5s }
.reel span { display: grid; line-height: 1.25 }
.reel b { color: var(--gauge); font-size: 1rem }
.reel small { color: var(--cream); font-size: 0.8rem; font-variant-numeric: tabular-nums }

.coil { fill: var(--gauge); transition: r 0.5s }
.spokes { stroke: #5b5788; stroke-width: 2 }
.rim { fill: none; stroke: var(--haze); stroke-width: 2 }
.hub { fill: var(--haze) }

.toolbar:focus { outline: none }
.open { height: 3.4rem; font-size: 1rem; font-weight: 700 }
#meals { margin-block: 0; color: var(--haze) }
#meals b { color: var(--lamp); font: 2.2rem/1 var(--font-heading) }

@container (max-width: 52rem) {
  .toolbar { gap: 0.35rem }
  .tool, .open { height: 2.8rem }
  .reel { width: 9.4rem; gap: 0.35rem; padding-inline: 0.3rem }
  .reel svg { width: 1.7rem; height: 1.7rem }
  .reel small { font-size: 0.72rem }
  .winder { flex-direction: column; gap: 0; padding: 0 0.4rem; font-size: 0.75rem }
}

@container (max-width: 42rem) {
  .toolbar { display: grid; grid-template-columns: 1fr 1fr auto; padding-block: 0.35rem }
  .reel { width: auto; min-width: 0 }
  .open { grid-column: span 2; margin: 0 }

  /* "Next dim lamp" is among the tools only on an upright phone, where it takes the grid's last cell. */
  .open:has(+ .next) { grid-column: auto; min-width: 0; padding-inline: 0; font-size: 0.9rem; white-space: normal }
  .open:has(+ .next) :global(svg) { display: none }
  #meals:has(+ .next) { grid-area: 2 / 1 / auto / span 2; margin: 0 }
  .next { grid-area: 2 / 3; min-width: 100%; width: 3.6rem; padding: 0; font-size: 0.72rem; line-height: 1.15; white-space: normal }
}
