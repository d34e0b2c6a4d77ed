.lessons { display: flex; gap: 0.4rem; margin: -3px; padding: 3px; overflow-x: auto; }
.lessons button { flex: none; border-radius: 2rem; padding-inline: 0.85rem; }
.lessons button[aria-pressed="false"] { background: white; box-shadow: inset 0 0 0 1px var(--edge); }
.caption { display: flex; flex-wrap: wrap; align-items: center; gap: 0.3rem 0.7rem; margin-block: -0.2rem; }
.stories { display: grid; flex: 1 1 20rem; align-items: center; margin-inline: 0.2rem; font-size: 1.05rem; }
.stories p { grid-area: 1 / 1; margin: 0; visibility: hidden; }
.stories .shown { visibility: visible; }
