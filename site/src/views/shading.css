/* One is dark and one is pale, so that they differ by more than their hue. */
.safe { fill: #066b4e; }
.unsafe { fill: #ffc4cb; }
.legend text { fill: var(--ink); font-size: 15px; font-weight: 600; }
