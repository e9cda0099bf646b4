section { display: grid; gap: 0.5rem; align-content: start; }
ul { display: grid; gap: 0.3rem; margin: 0; padding: 0; list-style: none; }
li { display: flex; align-items: baseline; gap: 0.5rem; margin: 0; overflow-wrap: anywhere; }
.lens { flex: none; }
b { color: var(--blocked); }
.at-risk b { color: var(--at-risk); }
