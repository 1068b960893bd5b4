text { fill: var(--ivory); }
.title { font: 22px var(--font-heading); }

.part, .piece { cursor: pointer; outline: none; }

.part rect { fill: #161b3a; stroke: #343a66; transition: fill 0.25s, stroke 0.25s; }
.part.pointed rect { stroke: var(--faint); }
.part.lit rect { fill: #2a3166; stroke: var(--ivory); }
.letter, .piece text { font-family: var(--font-heading); font-style: italic; }
.thread { fill: none; stroke: var(--ivory); stroke-opacity: 0.25; }
.branch { stroke: var(--own); stroke-opacity: 0.7; }
.times { fill: var(--faint); text-anchor: end; }

.piece rect { fill: var(--kind); fill-opacity: 0.22; stroke: var(--ground); }
.piece text { fill: var(--kind); text-anchor: middle; }
.piece:is(.pointed, .lit) rect { fill-opacity: 0.9; }
.piece:is(.pointed, .lit) text { fill: var(--ground); }

:is(.part, .piece):focus-visible rect { stroke: white; stroke-width: 2; }
