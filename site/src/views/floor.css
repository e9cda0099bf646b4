svg { display: block; width: 100%; user-select: none; }

/* A camera stays in sight while it's dragged past the edge. */
svg.spills { overflow: visible; }
.ghost-dancer { fill: var(--shirt); stroke: var(--foreground); stroke-width: 3; pointer-events: none; }
p.note { margin-top: 0.4rem; text-align: center; }
