section.spacing { gap: 0.5rem; }
.shade-clear { --shade: var(--clear); }
.shade-at_risk { --shade: #e08a35; }
.shade-fewest { --shade: #f5a9c0; }
.shade-near { --shade: #8a4a68; }
.shade-far { --shade: #47294a; }
.unjudged { --shade: var(--border); }

.map { display: grid; grid-template-columns: auto minmax(0, 1fr); gap: 0.15rem 0.25rem; }
.map svg {
  grid-column: 2;
  width: 100%;
  height: 10rem;
  overflow: visible;
  background: var(--background);
  cursor: crosshair;
  touch-action: none;
}
.map.flat svg { height: 2rem; }
.cells { fill: var(--shade); shape-rendering: crispEdges; }
.pin { stroke: white; stroke-width: 9; stroke-linecap: round; vector-effect: non-scaling-stroke; }
.pin.outer { stroke: var(--ink); stroke-width: 14; }
.axis { display: flex; justify-content: space-between; font-size: 0.75rem; color: var(--muted-foreground); }
.axis.up { writing-mode: vertical-rl; rotate: 180deg; }
.axis.along { grid-column: 2; }

p.legend { display: flex; flex-wrap: wrap; gap: 0 0.9rem; font-size: 0.75rem; }
.legend span::before {
  content: "";
  display: inline-block;
  width: 0.65rem;
  height: 0.65rem;
  margin-right: 0.25rem;
  border: 1px solid var(--border);
  background: var(--shade, var(--background));
}

.slider { display: grid; grid-template-columns: 5rem minmax(0, 1fr) 3.2rem; align-items: center; gap: 0.5rem; font-size: 0.85rem; }
.slider .number { text-align: end; }
