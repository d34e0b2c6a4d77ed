.movable, .run-handle { cursor: grab; outline: none; }
.movable:active, .run-handle:active { cursor: grabbing; }
.reach { fill: transparent; }
.movable:hover .reach, .selected .reach { fill: #fff6; }
.movable:focus-visible .reach { stroke: var(--ink); stroke-width: 2; }
.ring { fill: #fff6; stroke: white; stroke-width: 2; }
.run { fill: none; stroke: #1d5a2a99; stroke-width: 2; stroke-linecap: round; stroke-linejoin: round; }
.trail { stroke: white; stroke-width: 2; stroke-dasharray: 1 5; stroke-linecap: round; }
