.planner { display: grid; grid-template-columns: minmax(0, 1fr); gap: 0.6rem; width: min(66rem, 100%); margin-inline: auto; padding-block: 0.9rem; }
header { display: flex; justify-content: space-between; align-items: baseline; }
p { max-width: none; margin: 0; }

.entry { display: flex; flex: 1; flex-wrap: wrap; align-items: center; gap: 0.3rem 0.7rem; min-width: 0; }
.name { flex: 1 1 auto; min-width: 0; overflow-wrap: anywhere; }
.call { padding: 0.15rem 0.7rem; border-radius: 2rem; font-size: 0.85rem; font-weight: 600; }
.actions { display: flex; gap: 0.3rem; }

@media (max-width: 44rem) {
  .actions { display: grid; grid-template-columns: 1fr 1fr; width: 100%; }
}
