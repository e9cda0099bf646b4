.monitors { display: grid; gap: 0.5rem; align-content: start; min-width: 0; }
.monitor {
  overflow: hidden;
  border: 1px solid var(--border);
  border-radius: var(--radius);
  background: var(--card);
}
header { display: flex; align-items: center; justify-content: space-between; padding: 0.35rem 0.6rem; }
h2 { display: flex; align-items: center; gap: 0.4rem; white-space: nowrap; }
h2, p { margin: 0; font-size: 0.85rem; font-weight: 400; color: var(--muted-foreground); }
p { color: var(--clear); font-weight: 600; text-align: end; }
p.short { color: var(--blocked); }
p .at-risk { color: var(--at-risk); }

svg { display: block; width: 100%; background: radial-gradient(ellipse at 50% 30%, #4b3b7c, #1a1528 85%); }
polygon, rect { vector-effect: non-scaling-stroke; }
.stage { fill: #2b2540; stroke: #7a68b8; }

.warning-ring rect { fill: #ff637855; stroke: #ff6378; stroke-width: 2; }
.warning-ring .tag { fill: #ff6378; stroke: var(--ink); stroke-width: 1; }
.warning-ring text { fill: var(--ink); font-size: 12px; font-weight: 700; text-anchor: middle; }
.warning-ring.at-risk rect { fill: none; stroke: #ff9f43; stroke-dasharray: 0 3.5; stroke-linecap: round; }
.warning-ring.at-risk .tag { fill: var(--ink); stroke-dasharray: none; }
.warning-ring.at-risk text { fill: #ff9f43; font-size: 10.5px; }

/* The zoom buttons would cover dancers, so they wait for the pointer, a tap or the focus. */
.monitor:not(:hover, :focus-within) :global(button) { opacity: 0; }
