.lessons { display: flex; gap: 0.4rem; margin: -3px; padding: 3px; overflow-x: auto; }
.lessons button { flex: none; border-radius: 2rem; padding-inline: 0.85rem; }
.lessons button[aria-pressed="false"] { border-color: var(--edge); background: white; }
.story { margin: -0.2rem 0.2rem; font-size: 1.05rem; }
