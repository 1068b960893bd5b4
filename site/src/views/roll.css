.ground { fill: #0a0c1b; }
.horizon { stroke: #ffffff40; }
.bar-line { stroke: #ffffff14; }
.bar-number { fill: var(--faint); font-size: 11px; }

.notes { pointer-events: none; }
.note { fill: var(--ivory); }
