header { display: flex; flex-wrap: wrap; align-items: center; gap: 0.5rem; }
select { width: auto; }
section.stage { gap: 0.4rem; }
details { margin: 0; padding: 0; border: none; font-size: 0.85rem; }
summary { width: fit-content; padding: 0 0.3rem; }

.letter { width: 2rem; margin: 0; border-radius: 50%; background: var(--ink); color: white; font-size: 1.1rem; line-height: 2rem; text-align: center; }
.call { margin-left: auto; padding: 0.25rem 0.8rem; border-radius: 2rem; }
.sidebar { position: sticky; top: 0.7rem; }
.vary { display: grid; gap: 0.3rem; }

.step { padding: 0.2rem 0.45rem; border-radius: 8px; color: var(--step); font-weight: 700; white-space: nowrap; }
.step[aria-pressed="true"] { background: var(--step); color: white; }
.workings :global(tr) { --row-background: white; }
.workings :global(:is(td, th)) { padding-inline: 0.25rem; white-space: nowrap; }
.workings :global(tr:has(.step-apparent)) { font-weight: 700; }
