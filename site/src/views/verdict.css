.berth { display: flex; flex-direction: column; justify-content: flex-end; }
.verdict {
  --tone: var(--blocked);
  position: relative;
  flex: 1 0 auto;
  display: flex;
  flex-wrap: wrap;
  align-items: center;
  align-content: center;
  gap: 0.75rem 1rem;
  padding: 0.9rem 1.25rem;
  border: 1px solid color-mix(in srgb, var(--tone) 45%, transparent);
  border-radius: var(--radius);
  background: linear-gradient(100deg, color-mix(in srgb, var(--tone) 16%, var(--card)), var(--card) 70%);
}
.verdict.clear { --tone: var(--clear); }
.verdict.at-risk { --tone: var(--at-risk); border-style: dashed; border-color: var(--tone); }
.verdict > :global(svg) { width: 2rem; height: 2rem; color: var(--tone); }
[role="status"] { flex: 1 1 14rem; }
h2 { margin: 0; font-size: 1.35rem; color: var(--tone); }
p { margin: 0; color: var(--muted-foreground); }
dl { display: flex; flex-wrap: wrap; gap: 0.25rem 1.5rem; margin: 0; }
dt { font-size: 0.8rem; color: var(--muted-foreground); }
dd { margin: 0; font-size: 1.15rem; font-weight: 600; font-variant-numeric: tabular-nums; }
