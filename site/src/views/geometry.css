path { fill: none; stroke-linecap: round; stroke-linejoin: round; }

.true-line { stroke: var(--truth); }
.sight-line { stroke: var(--angle); }
.true-line, .sight-line { stroke-width: 1.5; opacity: 0.55; transition: opacity 0.2s, stroke-width 0.2s; }
.lit { stroke-width: 2.5; opacity: 1; }
.true-line.lit { stroke-width: 3.5; }
.earlier-sight { stroke: var(--glance); stroke-width: 1.5; }
.triangles { fill: #ffdf3bcc; }

.measure { pointer-events: none; }
.uprights, .leader { stroke: var(--step); stroke-width: 1.5; }
.leader { stroke-dasharray: 0.1 3; }
.halo { stroke: white; stroke-width: 6; }
.arrow { stroke: var(--step); stroke-width: 2.5; }
.measure rect { fill: var(--step); stroke: white; stroke-width: 1.5; }
.measure text { fill: white; font-size: 15px; font-weight: 700; text-anchor: middle; }
