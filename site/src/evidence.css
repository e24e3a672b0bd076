.evidence { display: grid; grid-template-columns: minmax(0, 1fr); gap: 1rem; margin-top: 2.5rem; }
h2 { margin: 0; font-size: 1.5rem; }
h3 { margin: 0 0 0.2rem; color: var(--foreground); font-size: 1.05rem; }

.method {
  display: grid;
  grid-template-columns: repeat(auto-fit, minmax(15rem, 1fr));
  gap: 1rem 2rem;
  margin: 0 0 0.5rem;
  padding: 0;
  list-style: none;
}

.method li {
  position: relative;
  margin: 0;
  padding-left: 3.1rem;
  color: var(--muted-foreground);
  font-size: 0.95rem;
  counter-increment: rule;
}

.method li::before {
  content: counter(rule);
  position: absolute;
  left: 0;
  display: grid;
  place-items: center;
  width: 2.3rem;
  height: 2.6rem;
  border: 3px solid var(--ink);
  border-radius: 1.1rem 1.1rem 0.5rem 0.5rem;
  background: #fffdf6;
  color: var(--ink);
  font-size: 1.2rem;
  font-weight: 800;
}

.mystery-note { padding: 0.75rem 1rem; border: 2px dashed var(--uncertain); border-radius: 1.25rem; color: var(--muted-foreground); font-size: 0.95rem; }

.explorer { display: grid; grid-template-columns: minmax(0, 1fr); gap: 1rem; }
.panel { padding: 1rem; border: 1px solid var(--border); border-radius: 1.25rem; background: var(--card); }

.panel header { display: flex; flex-wrap: wrap; gap: 0 1rem; margin-bottom: 0.5rem; align-items: center; justify-content: space-between; }

@media (width >= 62rem) {
  .explorer { grid-template-columns: minmax(0, 1fr) max(22rem, 30%); }
}
