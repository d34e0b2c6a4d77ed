.working { display: grid; gap: 0.3rem; padding: 0.65rem 0.5rem 0.5rem; }
header { display: flex; flex-wrap: wrap; justify-content: space-between; align-items: baseline; padding-inline: 0.5rem; }
ol { display: grid; gap: 2px; margin: 0; padding: 0; list-style: none; }
li { margin: 0; border: 2px solid transparent; border-radius: 12px; }
li:hover, li.lit { background: color-mix(in srgb, var(--step) 6%, white); }
li.lit { border-color: var(--step); }
p { margin: 0; }

.axis { display: flex; justify-content: center; gap: 1rem; color: var(--muted-foreground); font-size: 0.75rem; }

li > button {
  display: grid;
  grid-template-columns: auto 1fr auto;
  align-items: center;
  gap: 0.2rem 0.55rem;
  width: 100%;
  padding: 0.35rem 0.55rem 0.5rem;
  background: none;
  color: var(--step);
  font-size: 1.05rem;
  font-weight: 700;
  text-align: left;
}

.ordinal { width: 1.5rem; border-radius: 50%; background: var(--step); color: white; font-size: 0.85rem; line-height: 1.5rem; text-align: center; }
.amount { font-size: 1.2rem; font-variant-numeric: tabular-nums; }

.track {
  position: relative;
  grid-column: 1 / -1;
  height: 10px;
  border-radius: 5px;
  background: linear-gradient(var(--ink), var(--ink)) center / 1px 100% no-repeat, #16233f12;
}

.bar {
  position: absolute;
  min-width: 2px;
  height: 100%;
  background: var(--step);
  clip-path: polygon(0 0, calc(100% - 5px) 0, 100% 50%, calc(100% - 5px) 100%, 0 100%);
}

.bar.backwards { scale: -1 1; }

.detail { display: grid; gap: 0.3rem; padding: 0 0.55rem 0.55rem; font-size: 0.88rem; line-height: 1.35; }
.term { display: flex; justify-content: space-between; gap: 0.5rem; padding: 0.2rem 0.4rem; border-radius: 6px; background: white; font-size: 0.8rem; }
.term b { white-space: nowrap; font-variant-numeric: tabular-nums; }

.outcome { display: grid; grid-template-columns: auto 1fr; align-items: center; gap: 0.7rem; padding: 0.55rem 0.8rem; border-radius: 10px; line-height: 1.35; }
.outcome strong { display: block; font-size: 1.05rem; }
