.skin-0 { --skin: #7a4a2b; }
.skin-1 { --skin: #a86b3f; }
.skin-2 { --skin: #d9a06f; }
.skin-3 { --skin: #f1c39c; }

path { fill: none; stroke: var(--skin); stroke-linecap: round; stroke-linejoin: round; }
text { fill: var(--trim); font-size: 30px; font-weight: 700; text-anchor: middle; }
.shadow { fill: #0003; }
.arms { stroke-width: 9; }
.leg { stroke-width: 12; }
.sock { stroke: var(--shirt); stroke-width: 13; stroke-dasharray: 0 54 40; }
.shorts { fill: var(--trim); }
.shirt { fill: var(--shirt); stroke: #0003; }
.hair { fill: #33231a; }
.head { fill: var(--skin); }
