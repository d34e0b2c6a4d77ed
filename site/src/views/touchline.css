.pointer { fill: var(--sun); stroke: var(--ink); stroke-width: 1.2; stroke-linejoin: round; }
.see-through { opacity: 0.7; }
.see-through :global(.shadow) { display: none; }

/* This sets him off from a team-mate's shirt. */
.see-through :global(rect.shirt) { stroke: white; stroke-width: 3; }
