.skin { fill: #f6d3b8; }
.neck { fill: #dfb598; }
.hair { fill: var(--hair, #6b4636); }
.hair-1 { --hair: #b9814f; }
.hair-2 { --hair: #3f3040; }
.features { fill: none; stroke: #4a2c2a; stroke-width: 7; stroke-linecap: round; }
.legs { fill: #514a70; }
.shirt { fill: var(--shirt); }
.shirt, .legs { stroke: #17131f; stroke-width: 0.75; vector-effect: non-scaling-stroke; }
text { fill: var(--ink); font-size: 52px; font-weight: 700; text-anchor: middle; }
