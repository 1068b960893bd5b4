.arch {
  fill: var(--kind);
  fill-opacity: 0.15;
  stroke: var(--kind);
  stroke-opacity: 0.45;
  stroke-width: 0.75;
  outline: none;
  cursor: pointer;
  transition: fill-opacity 0.6s, stroke-opacity 0.6s;
}

/* Thin gold looks brown against the night. */
.arch:where(.kind-same) { fill-opacity: 0.28; }

:where(.dimmed) .arch { fill-opacity: 0.06; stroke-opacity: 0.22; }
.arch.featured { fill-opacity: 0.4; stroke-opacity: 1; transition-duration: 0.15s; }
.arch.lit { fill-opacity: 0.6; stroke-opacity: 1; stroke-width: 1.5; transition-duration: 0.08s; }

.sparks { pointer-events: none; }
.spark { fill: white; stroke: var(--kind); stroke-opacity: 0.5; stroke-width: 7; paint-order: stroke; }
