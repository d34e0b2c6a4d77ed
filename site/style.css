@import "stet/look";

@palette { color: #15803d; gray: warm }

:root {
  --radius: 10px;
  --font-heading: ui-rounded, "Nunito", "Trebuchet MS", var(--font-sans);
  --ink: #16233f;
  --paper: #fffaea;
  --edge: #e9dfc0;
  --sun: #ffd43b;
  --attack: #e02d48;
  --run-off: #62b55c;

  /* Each step of the working has a colour, which it keeps wherever it's drawn. */
  --truth: #1557d6;
  --angle: #c24e00;
  --glance: #8430ce;
  --apparent: #16233f;
}

html, body { background: var(--paper); }
button[aria-pressed="true"] { background: var(--sun); color: var(--ink); }

.page {
  display: grid;
  grid-template-columns: minmax(0, 1fr);
  gap: 0.7rem;
  max-width: 110rem;
  margin: 0 auto;
  padding: 0.7rem 1.1rem 2rem;
  background: var(--paper);
  color: var(--ink);
}

/* The kits are shared by the counters and the figures. */
.kit-attacker { --shirt: var(--attack); --trim: white; }
.kit-defender { --shirt: white; --trim: var(--ink); }
.kit-keeper { --shirt: #35d0e0; --trim: var(--ink); }

.step-truth { --step: var(--truth); }
.step-angle { --step: var(--angle); }
.step-glance { --step: var(--glance); }
.step-apparent { --step: var(--apparent); }

.call { background: #ffe3e6; color: #8f1025; }
.call.right { background: #dcf7dd; color: #11562a; }

[role="tabpanel"] { margin: 0; padding: 0; }
.bench { display: grid; grid-template-columns: minmax(0, 1fr) 24.5rem; align-items: start; gap: 0.7rem; }
.stage { display: grid; grid-template-columns: minmax(0, 1fr); gap: 0.7rem; }
.pictures { display: grid; grid-template-columns: repeat(2, minmax(0, 1fr)); gap: 0.7rem; }

.picture, .panel { margin: 0; border: 1px solid var(--edge); border-radius: 14px; background: white; }
.panel { padding: 0.6rem 0.9rem; }
.picture { overflow: hidden; container-type: inline-size; }
.picture > svg { display: block; width: 100%; background: var(--run-off); user-select: none; }

.picture h2, .panel h2 { margin: 0; color: var(--ink); font-size: 1rem; font-weight: 700; }

.picture figcaption {
  display: flex;
  align-items: center;
  gap: 0.4rem;
  height: 2.6rem;
  margin: 0;
  padding: 0 0.5rem 0 0.9rem;
  white-space: nowrap;
}

.picture figcaption h2 { margin-right: auto; }

.picture .key { display: flex; justify-content: space-between; max-width: none; margin: 0; padding: 0.45rem 0.9rem; color: var(--step); font-size: 0.9rem; font-variant-numeric: tabular-nums; white-space: nowrap; }
.picture .key span::before { content: ""; display: inline-block; width: 1.1rem; margin-right: 0.4rem; border-top: 3px solid; vertical-align: middle; }

@media (max-width: 66rem) {
  .bench { grid-template-columns: minmax(0, 1fr); }
}

@media (max-width: 44rem) {
  .page { padding-inline: 0.6rem; }
  .pictures { grid-template-columns: minmax(0, 1fr); }
}
