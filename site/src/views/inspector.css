header { display: flex; flex-wrap: wrap; align-items: center; gap: 0.4rem; }
header h2 { margin-right: 0.3rem; }
header small { flex: 1 1 auto; color: var(--muted-foreground); }
.speeds { display: grid; grid-template-columns: repeat(auto-fit, minmax(min(20rem, 100%), 1fr)); margin-top: 0.3rem; }
