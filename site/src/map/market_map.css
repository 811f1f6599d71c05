svg {
  display: block;
  width: 100%;
  cursor: crosshair;
  touch-action: none;
  user-select: none;
  text-anchor: middle;
  stroke-linecap: round;
  stroke-linejoin: round;
}

svg:focus { outline: none }
svg:focus-visible { outline: 2px solid var(--haze); outline-offset: -2px }

/* The cursor and a chosen lamp are scrolled into view. The lower margin clears the dock, which
   covers the foot of the window. */
svg :global(.cursor), svg :global(.housing) { scroll-margin-block: 3rem 11rem }
