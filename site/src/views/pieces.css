.counter circle { fill: var(--shirt); stroke: var(--trim); stroke-width: 2; }
.counter text { fill: var(--trim); font-size: 13px; font-weight: 700; text-anchor: middle; }
.ball { fill: white; stroke: var(--ink); stroke-width: 1.2; }
.patches { fill: var(--ink); stroke: var(--ink); stroke-width: 0.8; }
.assistant { fill: var(--sun); stroke: var(--ink); stroke-width: 2; }
.flag { fill: var(--attack); stroke: var(--ink); stroke-width: 1.5; stroke-linejoin: round; }
.receiver { fill: var(--attack); }
