.tug { display: grid; grid-template-columns: 1fr 1fr; gap: 0.35rem 0.75rem; align-items: end; }
p { display: flex; gap: 0.4rem; align-items: center; margin: 0; font-size: 0.85rem; line-height: 1.15; }
.end-b { justify-content: end; text-align: end; }

.rope {
  grid-column: 1 / -1;
  position: relative;
  display: flex;
  justify-content: space-between;
  height: 1.75rem;
  border-radius: 1rem;
  background: var(--muted);
  color: var(--ink);
  overflow: hidden;
}

/* With no votes, the numbers are on the bare rope, which is dark in dark mode. */
.rope.slack { color: var(--foreground); }

/* Each side's length is exactly its share of the votes, so its number is laid over both sides. */
.rope span { flex-basis: 0; background: var(--enamel); transition: flex-grow 400ms; }
.rope b { position: absolute; font-weight: 800; line-height: 1.75rem; }
.rope [data-letter="a"] b { left: 0.75rem; }
.rope [data-letter="b"] b { right: 0.75rem; }

.rope::after {
  content: "";
  position: absolute;
  inset: 0 auto 0 calc(50% - 1px);
  border-left: 2px dotted;
}
