.masthead { display: flex; flex-wrap: wrap; align-items: center; gap: 0.5rem 1.5rem; }
h1 { display: flex; align-items: center; gap: 0.6rem; margin: 0; font-size: clamp(1.25rem, 4vw, 1.6rem); font-weight: 800; }
.masthead :global([role="tablist"]) { gap: 0; margin: 0; padding: 3px; border: 1px solid var(--edge); border-radius: 2rem; background: white; box-shadow: none; }
.masthead :global([role="tab"]) { min-height: 2rem; margin: 0; padding: 0 min(1.1rem, 3vw); border: none; border-radius: 2rem; box-shadow: none; color: var(--ink); font-weight: 700; }
.masthead :global([role="tab"][aria-selected="true"]) { background: var(--ink); color: white; }
.tools { display: flex; flex-wrap: wrap; margin-left: auto; }
.pair { display: flex; }
.rounding { display: flex; align-items: center; gap: 0.4rem; margin: 0; padding-inline: 0.6rem; font-size: 0.8125rem; white-space: nowrap; }
