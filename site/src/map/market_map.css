svg {
  display: block;
  width: 100%;
  user-select: none;
  text-anchor: middle;
  stroke-linecap: round;
  stroke-linejoin: round;
}
