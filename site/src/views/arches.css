.arch {
  fill: var(--kind);
  fill-opacity: 0.16;
  stroke: var(--kind);
  stroke-opacity: 0.4;
  stroke-width: 0.75;
}
