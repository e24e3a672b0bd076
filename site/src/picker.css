.mirror { padding: 0.5rem 0.5rem 0.6rem; border-radius: 1.25rem; background: var(--sunny); user-select: none; }
svg { display: block; width: 100%; max-height: max(11rem, 38dvh); outline: none; touch-action: manipulation; }

.sides {
  display: flex;
  justify-content: space-between;
  margin: 0 0.4rem;
  color: var(--ink);
  font-size: 0.85rem;
  font-weight: 700;
}

.tooth { cursor: pointer; outline: none; }
.tooth:focus-visible :global(.crown) { stroke: var(--color-a); stroke-width: 12; }

/* A gap keeps a faint outline, which shows where to click to put the tooth back. */
.tooth[aria-pressed="true"] :global(.crown) { fill: transparent; stroke-dasharray: 7 9; }
.tooth[aria-pressed="true"]:not(:focus-visible) :global(.crown) { stroke: #ffffff80; stroke-width: 3; }

@media (hover: hover) {
  .tooth[aria-pressed="false"]:hover { --enamel: var(--color-a); }
}

.lost { min-height: 4.5rem; font-size: 0.85rem; }
.lost p { margin: 0 0 0.4rem; }
.lost :global(ul) { display: grid; grid-template-columns: repeat(auto-fill, minmax(9rem, 1fr)); gap: 0.3rem; }
.lost :global(li) { gap: 0.1rem; padding: 0.2rem 0.4rem 0.2rem 0.1rem; }
.entry { display: block; line-height: 1.15; }
