/* They're dark, striped and pale, so that they differ by more than their hue. */
.good { fill: #066b4e; }
.stripe { fill: #5fae8e; }
.between-stripes { fill: #e3f4e6; }
.wrong { fill: #ffc4cb; }
.legend text { fill: var(--ink); font-size: 16px; font-weight: 600; }

/* It's small enough to keep to one line, so that nothing below it jumps during a drag. */
.advice { max-width: none; margin: 0; padding: 0.45rem 0 0 0.9rem; font-size: min(0.9rem, 3.6cqw); font-weight: 600; }
