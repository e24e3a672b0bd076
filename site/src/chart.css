/* The chart is always on white, since a pale square has to look pale in dark mode too. */
.scroller { padding: 0.6rem; border-radius: 0.9rem; background: white; overflow-x: auto; }
svg { display: block; width: 100%; min-width: 42rem; fill: var(--ink); }
text { dominant-baseline: central; }
.tooth { font-size: 14px; }
.tooth.picked { font-weight: 800; }

[data-verdict="first_leads"] { --fill: var(--color-a); }
[data-verdict="second_leads"] { --fill: var(--color-b); }
[data-verdict="tied"] { --fill: #7343c9; }
[data-verdict="no_evidence"] { --fill: #ebe4f0; }

.cell { cursor: pointer; }
.cell rect { fill: var(--fill); }
.cell text { font-size: 12px; text-anchor: middle; }
.cell[data-verdict="tied"] text { fill: white; font-size: 15px; font-weight: 800; }
.cell:hover rect { stroke: var(--ink); stroke-width: 1.5; }
.cell.picked rect { stroke: var(--ink); stroke-width: 3; }

.legend { display: flex; flex-wrap: wrap; gap: 0.25rem 1.25rem; margin: 0.6rem 0 0.3rem; padding: 0; list-style: none; }
.legend li { display: flex; gap: 0.4rem; align-items: center; margin: 0; font-size: 0.9rem; }
.legend li::before { content: ""; width: 1.3rem; height: 0.95rem; border-radius: 4px; background: var(--fill); }
p { margin: 0; font-size: 0.85rem; }
