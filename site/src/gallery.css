.gallery { display: flex; flex-direction: column; gap: 0.5rem; min-height: 0; }

.choices {
  display: grid;
  grid-template-columns: auto minmax(0, 1fr);
  gap: 0.4rem 0.6rem;
  align-items: center;
  font-size: 0.9rem;
}

.choices > span, .choices > label { padding-inline-start: 0.3rem; font-size: inherit; font-weight: 700; }
.segmented { display: flex; }
.segmented button { flex: auto; padding-inline: 0.3rem; font-size: inherit; }

.groups {
  display: flex;
  flex: 1;
  flex-wrap: wrap;
  gap: 0.4rem;
  align-content: start;
  min-height: 0;
  container-type: inline-size;
  overflow: hidden auto;
  scrollbar-width: thin;
}

.group {
  flex: 1 1 auto;
  padding: 0.35rem 0.4rem;
  border: 1px solid var(--border);
  border-radius: 1rem;
  background: var(--card);
}

.group:only-child { display: flex; flex-direction: column; min-height: 100%; }
.group:only-child ul { flex: 1; align-content: start; row-gap: 0.4rem; padding-top: 0.5rem; }
header { display: flex; gap: 0.5rem; align-items: baseline; margin: 0 0.25rem 0.1rem; }
h3 { margin: 0; font-size: 0.85rem; line-height: 1.2; }
.size { margin-inline-start: auto; color: var(--muted-foreground); font-size: 0.8rem; white-space: nowrap; }
.size :global(svg) { display: inline; width: 0.9em; height: 0.9em; vertical-align: -0.1em; }
ul { display: flex; flex-wrap: wrap; gap: 3px; margin: 0; padding: 0; list-style: none; }

/* A row holds five smiles if they have the panel to themselves. Groups need smaller ones. */
.portrait {
  position: relative;
  width: clamp(3.5rem, (100cqi - 2.25rem) / 7, 7rem);
  padding: 2px;
  border-radius: 0.8rem;
  text-align: center;
  transition: background 300ms;
}

.group:only-child .portrait { width: clamp(3.75rem, (100cqi - 1.75rem) / 5, 8rem); }
.portrait[data-vote="a"] { background: color-mix(in srgb, var(--color-a) 35%, transparent); }
.portrait[data-vote="b"] { background: color-mix(in srgb, var(--color-b) 35%, transparent); }
.portrait button { display: block; width: 100%; padding: 0; border-radius: inherit; text-align: center; }
.portrait button:hover :global(svg) { rotate: -6deg; scale: 1.08; }
.portrait :global(svg) { width: 100%; height: auto; transition: rotate 150ms, scale 150ms; }
.name { font-size: 0.78rem; }
.portrait .letter { position: absolute; top: -1px; right: -2px; scale: 0.85; pointer-events: none; }

.nobody { gap: 0.75rem; align-items: center; justify-content: center; padding: 2rem; text-align: center; }
.nobody h3 { font-size: 1.2rem; }
.nobody p { margin: 0; }
