.debrief { display: grid; grid-template-columns: minmax(0, 1fr); gap: 1rem; width: min(66rem, 100%); margin-inline: auto; padding-block: 1rem; }
header { display: flex; flex-wrap: wrap; justify-content: space-between; align-items: center; gap: 0.6rem; }
#quiz-heading { outline: none; font-size: 1.6rem; }

.debrief :global(tr) { --row-background: white; }
.name { white-space: normal; overflow-wrap: anywhere; }
.mark { padding: 0.15rem 0.7rem; border-radius: 2rem; font-weight: 600; white-space: nowrap; }
.skipped { background: #ececec; color: var(--ink); }
