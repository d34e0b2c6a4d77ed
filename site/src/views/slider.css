.slider {
  display: grid;
  grid-template-columns: 6.7rem minmax(0, 1fr) 7rem;
  align-items: center;
  gap: 0.3rem;
  font-size: 0.85rem;
  white-space: nowrap;
}

.slider :global(input) { --primary-text: var(--step, var(--ink)); width: 100%; margin: 0; accent-color: var(--primary-text); }
.reading { padding-left: 0.2rem; font-variant-numeric: tabular-nums; }
.zeroes { display: flex; gap: 0.4rem; }
.zeroes button:enabled { background: var(--step); color: white; }
