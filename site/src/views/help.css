.help { width: min(42rem, 100vw - 1.5rem); }
h3 { margin: 0.9rem 0 0; color: var(--step, var(--ink)); font-weight: 700; }
p { margin: 0.3rem 0; }
