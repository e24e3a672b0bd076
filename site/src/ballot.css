.ballot { display: grid; gap: 0.5rem; align-content: start; }
label { gap: 0.15rem; font-size: 0.9rem; font-weight: 700; }
select { font-weight: 400; }
.outcome { margin: 0.25rem 0 0; font-size: 1.3rem; font-weight: 800; text-align: center; }
.outcome.uncertain { color: var(--uncertain); }

.voters { padding: 0.4rem 0.6rem; border-radius: 0.9rem; background: var(--muted); }
.voters[data-side="first"] { background: color-mix(in srgb, var(--color-a) 30%, transparent); }
.voters[data-side="second"] { background: color-mix(in srgb, var(--color-b) 30%, transparent); }
h3 { margin: 0; font-size: 0.9rem; }
ul { display: grid; grid-template-columns: repeat(auto-fill, minmax(2.9rem, 1fr)); gap: 0.2rem; margin: 0; padding: 0; list-style: none; }
li { margin: 0; font-size: 0.7rem; text-align: center; }
