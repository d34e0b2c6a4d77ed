.pointer { fill: var(--sun); stroke: var(--ink); stroke-width: 1.2; stroke-linejoin: round; }
