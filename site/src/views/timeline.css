.timeline { display: flex; flex-wrap: wrap; align-items: center; gap: 0.3rem 0.9rem; }
.play { width: 6rem; border-radius: 2rem; }
.track { flex: 100 1 12rem; }
.track :global(input) { display: block; width: 100%; margin: 0; }
.moment { flex: 1 0 9.5rem; font-weight: 600; font-variant-numeric: tabular-nums; }

/* The margin is half a thumb, so that the marks line up with the slider. */
.marks { position: relative; height: 1.5rem; margin-inline: 8px; }
.marks > * { position: absolute; top: 0; height: 100%; }
.marks button { min-height: 0; padding: 0 0.5rem; color: white; font-size: 0.8rem; font-weight: 700; }
.kick { border-radius: 8px 8px 0 8px; background: var(--truth); }
.glance { border-radius: 8px 8px 8px 0; background: var(--glance); }
.delay { border-bottom: 3px dotted var(--glance); }
