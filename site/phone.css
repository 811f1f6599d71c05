/* A phone's layout. No other sheet asks whether the window is a phone's. They only fit a part to the
   room that it has and to what it holds, as toolbar.css does for "Next dim lamp".

   A window is a phone's if it's either of these, and it's an upright one if it's only the first:

     narrow    (max-width: 640px)
     sideways  (min-width: 560px) and (max-width: 1050px) and (max-height: 500px)

   CSS can't name a query, so these have to agree:
   - the three outer @media lines below;
   - `narrow` and `sideways` in src/map/layout.stet, which turn the map and move "Next dim lamp";
   - the 1050px at which src/app.css goes to one column, since the rules here reorder that column.
   src/phone.tests tries the sizes on each side of these limits.

   This sheet comes before the parts' own, so each selector names an ancestor too, to outrank theirs. */

/* On any phone the map comes first. The seafront and the story go below it. */
@media (max-width: 640px), (min-width: 560px) and (max-width: 1050px) and (max-height: 500px) {
  body main { grid-template-areas: "header" "board" "story" "aside"; row-gap: 0.25rem; padding-top: 0.25rem }
  main > header { row-gap: 0.15rem }
  main > header h1 { font-size: 1.1rem; line-height: 1.1 }
  main > hgroup { margin-block: 0.5rem 0.25rem }
  main .board { --clock-height: 1.875rem }
  main .scene { display: grid; grid-template-columns: minmax(0, 1fr); container-name: none }
  .scene .timeline { align-self: start; min-height: var(--clock-height) }
  .scene .seafront { order: 1 }
}

/* On a narrow one, the nights get a row to themselves, and the forecast is smaller and tighter. */
@media (max-width: 640px) {
  header .week { width: 100% }
  header .week [role="tab"] { padding-block: 0.1rem }

  .timeline .notes { min-width: calc((var(--forecast-ems) - 0.3) * 1em); font-size: 0.7rem }
  .timeline #forecast + #mark { font-size: inherit }
}

/* A phone on its side shows the whole map, with the dock beside it. */
@media (min-width: 560px) and (max-width: 1050px) and (max-height: 500px) {
  main > header { flex-wrap: nowrap; height: 2.25rem }
  header .week { flex: none; width: auto; padding-block: 0 }
  header .week [role="tab"] { height: 2.25rem; min-height: 0; padding-block: 0; line-height: 1.1 }

  main .board {
    --height: calc(100svh - 3rem);
    --map-width: calc((var(--height) - var(--clock-height)) * 1120 / 616);
    --dock-width: 7.75rem;

    /* The map is never too narrow for the forecast above it, with a hair to spare. */
    --least-map-width: calc(var(--forecast-ems) * var(--clock-font) + 2 * var(--clock-padding) + 0.025rem);

    display: grid;
    grid-template-columns:
      minmax(var(--least-map-width), var(--map-width))
      minmax(min(var(--dock-width), 100% - var(--least-map-width) - 0.35rem), 1fr);
    gap: 0.35rem;
  }

  main .dock { position: static; display: grid; grid-template: 1fr auto / minmax(0, 1fr); height: var(--height) }

  /* The dock covers none of the map, so what's scrolled into view needs no margin. */
  #map .cursor, #map .housing { scroll-margin-block: 0 }

  .dock .advice {
    display: grid;
    grid-template: 1fr / 1fr auto;
    grid-auto-rows: minmax(0, 2.25rem);
    border-radius: 14px;
    font-size: clamp(0.7rem, 7cqw, 0.9rem);
  }

  .advice p { grid-column: span 2; padding-inline: 0.4rem }

  /* The cross keeps to its corner, so that a second tap on "Connect" can't close the trace. */
  .advice button { grid-column: 2 }
  .advice .connect { grid-column: 1; width: auto }

  /* The tools are in a column. */
  .dock .toolbar { display: flex; justify-content: center; gap: 0.25rem; padding-bottom: 0 }
  .toolbar .tool, .toolbar .open { flex: 1 0 100%; height: clamp(2.25rem, 11svh, 2.8rem); min-height: 0 }
  .toolbar .reel span { line-height: 1.1 }
  .toolbar .winder { flex-basis: auto }
  .toolbar .edits { display: flex }
  .toolbar #meals { margin: 0 }

  /* A dock that's this short has to be wider to hold everything. */
  @media (max-height: 359px) {
    main .board { --dock-width: 12.5rem }

    /* The map can then be too narrow for the clock and the forecast to share a line, and has height to spare. */
    @media (max-width: 660px) {
      main .board { --clock-height: 3.625rem }
      .timeline .slider { flex-basis: 50% }
    }
  }
}

/* The dock beside the map can be so narrow that the tools have to shrink, and lose their icons. */
@container (max-width: 11.5rem) {
  .toolbar .tool, .toolbar .open, .toolbar .edits button { height: 2.25rem; min-height: 0; min-width: 2.5rem; padding: 0 0.4rem }
  .toolbar .tool, .toolbar .open, .toolbar .reel b { font-size: 0.8rem }
  .toolbar .tool svg, .toolbar .open svg { display: none }
}
