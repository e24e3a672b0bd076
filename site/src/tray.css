.tray {
  display: grid;
  grid-template-columns: repeat(auto-fill, minmax(4.2rem, 1fr));
  gap: 0.35rem;
  margin: 0;
  padding: 0;
  list-style: none;
}

.slot {
  display: flex;
  flex-direction: column;
  gap: 0;
  align-items: center;
  justify-content: center;
  width: 100%;
  height: 6.6rem;
  padding: 0.2rem 0.1rem;
  border: 2px solid transparent;
  border-radius: 1rem;
  background: var(--hollow);
  color: var(--muted-foreground);
  font-size: 0.85rem;
  line-height: 1.1;
  text-align: center;
  white-space: normal;
}

.slot:hover { border-color: var(--outline); }
.filled { justify-content: space-between; border-color: var(--border); background: var(--card); color: var(--foreground); }
.uncertain { border: 2px dashed var(--uncertain); }
.slot[aria-current] { border-color: var(--primary); }
.last { justify-content: center; gap: 0.25rem; font-weight: 700; }

svg { flex: none; width: 2rem; height: 2rem; }
svg :global(.crown) { stroke-width: 8; }
.which { display: grid; place-items: center; min-height: 2.2em; font-size: 0.7rem; font-weight: 400; }
.summary { color: var(--muted-foreground); font-size: 0.7rem; font-weight: 700; }
.uncertain .summary { color: var(--uncertain); }

@media (prefers-reduced-motion: no-preference) {
  svg { animation: land 500ms 650ms backwards; }
}

@keyframes land {
  0% { translate: 0 -3rem; rotate: -140deg; opacity: 0; }
  55% { translate: 0 0; rotate: 0deg; opacity: 1; }
  75% { translate: 0 -0.4rem; }
}
