stop { stop-color: var(--kind); }

.arch.kind-same { fill: url(#glow-same); }
.arch.kind-moved { fill: url(#glow-moved); }
.arch.kind-stretched { fill: url(#glow-stretched); }
.arch.kind-mirrored { fill: url(#glow-mirrored); }

.arch {
  fill-opacity: 0.26;
  stroke: var(--kind);
  stroke-opacity: 0.65;
  stroke-width: 0.75;
  outline: none;
  cursor: pointer;
  transition: fill-opacity 0.6s, stroke-opacity 0.6s;
}

/* Thin gold looks brown against the night. */
.arch:where(.kind-same) { fill-opacity: 0.4; }

:where(.dimmed) .arch { fill-opacity: 0.1; stroke-opacity: 0.3; }
.arch.dimmed { fill-opacity: 0.04; stroke-opacity: 0.15; transition-duration: 0.15s; }
.arch.featured { fill-opacity: 0.75; stroke-opacity: 1; transition-duration: 0.15s; }
.arch.lit { fill-opacity: 0.95; stroke-opacity: 1; stroke-width: 1.5; transition-duration: 0.08s; }

.sparks { pointer-events: none; }
.spark { fill: white; stroke: var(--kind); stroke-opacity: 0.5; stroke-width: 7; paint-order: stroke; }
