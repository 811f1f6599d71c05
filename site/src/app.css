main {
  /* The board is as wide as it can be while all of it fits in the window's height. */
  --board-width: max(44rem, (100dvh - 12.5rem) * 1.54);

  display: grid;
  grid-template:
    "header header" auto
    "board story" auto
    "board aside" 1fr
    / minmax(0, var(--board-width)) 21rem;
  justify-content: center;
  gap: 0.5rem 1.25rem;
  padding: 0.5rem 1rem 0;
}

header {
  grid-area: header;
  display: flex;
  flex-wrap: wrap;
  align-items: center;
  justify-content: space-between;
  gap: 0.25rem 1rem;
}

h1 { margin: 0; font-size: 1.7rem; font-weight: 400 }
h1 em { color: var(--lamp); text-shadow: 0 0 1.2rem #ffb84d88 }

hgroup { grid-area: story; margin: 0 }
h2 { margin: 0; font: 1.6rem/1.2 var(--font-heading) }
hgroup p { margin: 0.25rem 0 0; color: var(--haze); font-size: 0.875rem }

aside { grid-area: aside; display: grid; align-content: start; gap: 0.6rem; padding-bottom: 0.5rem }
.best { display: flex; align-items: center; gap: 0.75rem }
.best button { flex: none }
#best { margin: 0; color: var(--haze); font-size: 0.8rem }

.board { grid-area: board; margin: 0; padding: 0 }
.scene { container-type: inline-size; overflow: hidden; border-radius: 14px 14px 0 0 }

/* The reels stay in reach when the map is taller than the window. */
.dock { position: sticky; bottom: 0; container-type: inline-size; background: var(--night) }

@media (max-height: 740px) {
  main { --board-width: max(44rem, (100dvh - 15.5rem) * 1.81) }
}

@media (max-width: 1050px) {
  main { grid-template: "header" "story" "board" "aside" / minmax(0, 1fr); padding-inline: 0.5rem }
}

/* On a phone the map comes first. The seafront and the story go below it. */
@media (max-width: 640px), (min-width: 560px) and (max-width: 1050px) and (max-height: 500px) {
  main { grid-template-areas: "header" "board" "story" "aside"; row-gap: 0.25rem; padding-top: 0.25rem }
  header { row-gap: 0.15rem }
  h1 { font-size: 1.1rem; line-height: 1.1 }
  hgroup { margin-block: 0.5rem 0.25rem }
  .board { --clock-height: 1.875rem }
  .scene { display: grid; grid-template-columns: minmax(0, 1fr) }
  .scene :global(.timeline) { align-self: start; min-height: var(--clock-height) }
  .scene :global(.seafront) { order: 1 }
}

/* A phone on its side shows the whole map, with the dock beside it. map/layout.stet has this query too. */
@media (min-width: 560px) and (max-width: 1050px) and (max-height: 500px) {
  header { flex-wrap: nowrap; height: 2.25rem }

  .board {
    --height: calc(100svh - 3rem);
    --map-width: calc((var(--height) - var(--clock-height)) * 1120 / 616);
    --forecast-width: 12.1rem;

    display: grid;
    grid-template-columns:
      minmax(var(--forecast-width), var(--map-width))
      minmax(min(var(--dock-width, 7.75rem), 100% - var(--forecast-width) - 0.35rem), 1fr);
    gap: 0.35rem;
  }

  .dock { position: static; display: grid; grid-template: 1fr auto / minmax(0, 1fr); height: var(--height) }
}

/* A dock that's this short has to be wider to hold everything. */
@media (max-height: 359px) {
  .board { --dock-width: 12.5rem }
}

/* The map is then too narrow for the clock and the forecast to share a line, and has height to spare. */
@media (min-width: 560px) and (max-width: 660px) and (max-height: 359px) {
  .board { --clock-height: 3.625rem }
  .scene :global(.slider) { flex-basis: 50% }
}
