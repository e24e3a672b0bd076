/* Only the overhang is cut off. The 2rem on the other three sides leaves the row its shadow. */
.lifted-row-fixes :global(.choosing .lifted) { clip-path: inset(-2rem -2rem var(--overhang)); }
