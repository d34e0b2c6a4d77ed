p { margin: 0; }

.question { display: grid; gap: 1rem; padding: 1.2rem; }
.question small { margin-bottom: -0.7rem; color: var(--angle); font-weight: 700; text-transform: uppercase; }
#quiz-heading { outline: none; }
.question #quiz-heading { font-size: 1.6rem; line-height: 1.2; }

.votes { display: grid; grid-template-columns: 1fr 1fr; gap: 0.7rem; }
.votes button { height: 4.5rem; padding-inline: 0; border-radius: 14px; color: white; font-size: 1.35rem; font-weight: 700; }
.votes button:hover { filter: brightness(1.12); }
.onside { background: #15803d; }
.offside { background: var(--attack); }

.score { display: flex; flex-wrap: wrap; gap: 0.5rem; color: var(--ink); }
.score span { padding: 0.3rem 0.8rem; border: 1px solid var(--edge); border-radius: 2rem; background: var(--paper); }

.answer { display: flex; flex-wrap: wrap; align-items: center; gap: 0.6rem 1rem; padding: 0.7rem 1rem; border-radius: 14px; }
.answer [role="status"] { margin-right: auto; font-size: 1.4rem; }
.answer h2 { width: 100%; margin: 0 0 -0.5rem; color: inherit; font-size: 1rem; font-weight: 700; overflow-wrap: anywhere; }
