text { text-anchor: middle; }
path, circle, rect { vector-effect: non-scaling-stroke; }

.boards rect { fill: var(--boards); stroke: var(--border); }
.boards text { fill: var(--muted-foreground); }
.grid { stroke: var(--foreground); opacity: 0.07; }
.grid.center { opacity: 0.35; stroke-dasharray: 6 4; }
.front-edge { stroke: var(--primary); stroke-width: 3; stroke-linecap: round; }
.side { letter-spacing: 0.12em; }
.side.right { text-anchor: start; }
.side.left { text-anchor: end; }

.sight-line { stroke: var(--camera); opacity: 0.28; }
.sight-line.blocked { stroke: var(--blocked); stroke-width: 2; stroke-dasharray: 5 4; opacity: 1; }
.sight-line.at-risk { stroke: var(--at-risk); stroke-width: 2; stroke-dasharray: 0 5; stroke-linecap: round; opacity: 1; }

.shoulders { fill: var(--shirt); }
.ring { fill: none; stroke-width: 2.5; pointer-events: none; }
.blocked .ring { stroke: var(--blocked); }
.at-risk .ring { stroke: var(--at-risk); stroke-dasharray: 0 4.5; stroke-linecap: round; }
.room-for-error { fill: #5a2fd066; stroke: #7c4dff; stroke-width: 1; }
.mark-number { fill: var(--ink); font-weight: 700; }
.label .mark-number { fill: inherit; }
.label {
  fill: var(--foreground);
  stroke: var(--boards);
  stroke-width: 6;
  stroke-linejoin: round;
  paint-order: stroke;
}

.camera { fill: var(--camera); }
.camera text { fill: var(--ink); font-size: 14px; font-weight: 700; }

.dancer, .camera { cursor: grab; }
.dancer.lifted { opacity: 0.35; }
.dancer.target .ring { stroke: var(--foreground); }
.sight-line, .boards { pointer-events: none; }

ul.key { display: flex; flex-wrap: wrap; justify-content: center; gap: 0 1rem; margin-top: 0.4rem; padding: 0; list-style: none; }
.key li { display: flex; align-items: center; gap: 0.3rem; margin: 0; }
.key svg { width: 1.15rem; height: 1.15rem; }
