svg {
  display: block;
  width: 100%;
  cursor: crosshair;
  touch-action: none;
  user-select: none;
  text-anchor: middle;
  stroke-linecap: round;
  stroke-linejoin: round;
}
