.mirror { padding: 0.5rem 0.5rem 0.6rem; border-radius: 1.25rem; background: var(--sunny); user-select: none; }
svg { display: block; width: 100%; max-height: max(11rem, 38dvh); outline: none; touch-action: manipulation; }

.sides {
  display: flex;
  justify-content: space-between;
  margin: 0 0.4rem;
  color: var(--ink);
  font-size: 0.85rem;
  font-weight: 700;
}

.tooth { cursor: pointer; outline: none; }
.tooth:focus-visible :global(.crown) { stroke: var(--color-a); stroke-width: 12; }

/* A gap keeps a faint outline, which shows where to click to put the tooth back. */
.tooth[aria-pressed="true"] :global(.crown) { fill: transparent; stroke-dasharray: 7 9; }
.tooth[aria-pressed="true"]:not(:focus-visible) :global(.crown) { stroke: #ffffff80; stroke-width: 3; }

.unnumbered { --enamel: var(--sunny); --on-enamel: var(--ink); }

@media (hover: hover) {
  .tooth[aria-pressed="false"]:hover { --enamel: var(--color-a); }
}

.lost { min-height: 4.5rem; outline: none; font-size: 0.85rem; }
.lost p { margin: 0 0 0.4rem; }
.lost :global(ul) { display: grid; grid-template-columns: repeat(auto-fill, minmax(min(15rem, 100%), 1fr)); gap: 0.3rem; }
.lost :global(li) { gap: 0.1rem; padding: 0.2rem 0.4rem 0.2rem 0.1rem; }
.entry, .mystery { flex: 1; line-height: 1.15; }
.tile { display: flex; flex: 1; gap: 0.3rem; align-items: center; }

.tile button {
  flex: none;
  width: 4.75rem;
  height: 2.75rem;
  padding: 0 0.3rem;
  border: 2px solid var(--uncertain);
  background: var(--popover);
  color: var(--uncertain);
  font-size: 0.85rem;
  font-weight: 700;
  line-height: 1.1;
  white-space: normal;
}

/* The form's buttons stick to the bottom, and would cover whatever was scrolled to. */
.tile button, .mysteries, .mysteries input, .lost :global(.sortable-gap) { scroll-margin-bottom: 5rem; }

.mysteries { margin-top: 0.6rem; padding: 0.3rem 0.5rem; border: 2px dashed var(--uncertain); border-radius: 1rem; }
.mysteries header { display: flex; flex-wrap: wrap; gap: 0 1rem; align-items: center; }
.mysteries h3 { margin: 0.2rem 0; color: var(--uncertain); font-size: 0.95rem; }
.mysteries label { flex: 1 1 18rem; align-items: center; min-height: 2.75rem; font-size: 0.95rem; line-height: 1.2; }
.mysteries input { flex: none; width: 1.5rem; height: 1.5rem; margin-block: 0; }
.mysteries ul { margin: 0; padding: 0; list-style: none; }
.mysteries .tile { margin: 0; padding-left: 0.6rem; border: 1px solid var(--border); border-radius: var(--radius); }
