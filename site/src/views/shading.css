/* One is dark and one is pale, so that they differ by more than their hue. */
.safe { fill: #066b4e; }
.unsafe { fill: #ffc4cb; }
.legend text { fill: var(--ink); font-size: 15px; font-weight: 600; }

/* It's small enough to keep to one line, so that nothing below it jumps during a drag. */
.advice { max-width: none; margin: 0; padding: 0.45rem 0 0 0.9rem; font-size: min(0.9rem, 3.6cqw); font-weight: 600; }
