.ground { fill: var(--ground); }
.horizon { stroke: #ffffff40; }
.bar-line { stroke: #ffffff14; }
.bar-number { fill: var(--faint); font-size: 11px; }

.notes { pointer-events: none; }
.note { fill: var(--ivory); }
:where(.folded) .note { fill: var(--kind); stroke: var(--night); stroke-width: 1.5; paint-order: stroke; }
:where(.folded) .note:where(.own) { fill: var(--own); }
.note.sounding { fill: white; stroke: #fff6; stroke-width: 7; paint-order: stroke; }

.seeker { fill: transparent; cursor: pointer; }
.playhead, .bookmark { stroke: var(--ivory); pointer-events: none; }
.bookmark { stroke-dasharray: 3 3; stroke-opacity: 0.6; }

.ends { pointer-events: none; }
.passage { fill: var(--kind); fill-opacity: 0.16; }
.outline { fill: none; stroke: var(--kind); stroke-width: 1.5; stroke-linejoin: round; }
