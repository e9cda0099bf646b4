svg { display: block; width: 100%; user-select: none; }
svg.dragging { overflow: visible; cursor: grabbing; }
.ghost-dancer { fill: var(--shirt); stroke: var(--foreground); stroke-width: 3; pointer-events: none; }
p.note { text-align: center; }
