.timeline {
  display: flex;
  flex-wrap: wrap;
  align-items: center;
  justify-content: end;
  column-gap: 0.5rem;
  min-height: 2.25rem;
  padding-inline: var(--clock-padding);
  background: var(--muted);
  font-size: var(--clock-font);
  white-space: nowrap;
}

/* A desktop has room for more, unless a large font leaves it as short of room as a phone. */
@container desktop (width > 23rem) {
  .timeline { column-gap: 0.9rem; padding-inline: 1rem; font-size: 0.875rem }
}

#clock { font-size: 1.15rem; font-variant-numeric: tabular-nums }
span b { color: var(--lamp) }

/* The thumb needs a pixel for each of the 37 times, and gets more as the font grows past 16 px. If
   there isn't room for that, the outlook takes another line. */
.slider {
  --thumb: 1rem;

  position: relative;
  display: flex;
  flex: 1 1 calc(var(--thumb) + 37px + max(0px, 1rem - 16px) * 10);
  align-items: center;
  min-width: 0;
}

input { position: relative; width: 100%; margin: 0; background: none }
input::-webkit-slider-runnable-track { background: none }
input::-moz-range-track, input::-moz-range-progress { background: none }
input::-webkit-slider-thumb { width: var(--thumb); height: var(--thumb); border-image: none }
input::-moz-range-thumb { width: var(--thumb); height: var(--thumb) }

/* The track runs between the places where the middle of the thumb stops. */
.track { position: absolute; left: calc(var(--thumb) / 2); width: calc(100% - var(--thumb)); height: 0.5rem }
.track path { shape-rendering: crispEdges }
.evening { stroke: #7d799f; stroke-width: 0.5 }
.past { stroke: var(--primary); stroke-width: 0.5 }
.dim { stroke: #ff3450; stroke-width: 2 }

.outlook { display: flex; flex-wrap: wrap; align-items: center; justify-content: end; column-gap: inherit }

/* There's room for the longest forecast, so that the track keeps its length as that changes. */
.notes { display: grid; min-width: calc(var(--forecast-ems) * 1em); line-height: 1.1; text-align: end }
#forecast + #mark { color: var(--haze); font-size: 0.72rem }

.next { flex: none; height: 1.875rem; min-height: 0; padding: 0 0.6em; font-size: inherit }
