.masthead { display: flex; flex-wrap: wrap; gap: 0.5rem 0.75rem; align-items: center; padding: 0.75rem 0; }
hgroup { flex: 1 1 22rem; }
h1 { margin: 0; font-size: 1.7rem; line-height: 1.15; }
.alert { margin-bottom: 0.75rem; }
hgroup p { margin: 0; color: var(--muted-foreground); font-size: 0.9rem; }
button { font-size: 0.9rem; }

.add {
  border: 2px solid var(--ink);
  background: var(--sunny);
  color: var(--ink);
  font-size: 1rem;
  font-weight: 700;
}

.add:hover { background: #ffe08a; }

@media (width < 34rem) {
  .masthead { justify-content: space-between; }
  .add { width: 100%; }
}
