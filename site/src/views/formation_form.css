.shapes { display: grid; grid-template-columns: repeat(4, auto); gap: 0.35rem; }
.shapes button {
  display: grid;
  justify-items: center;
  gap: 0.15rem;
  padding: 0.45rem 0.1rem;
  border: 1px solid var(--border);
  border-radius: 8px;
  color: var(--muted-foreground);
  font-size: 0.8rem;
  white-space: nowrap;
}
.shapes button:hover { color: var(--foreground); }
.shapes button[aria-pressed="true"] {
  border-color: var(--primary);
  background: color-mix(in srgb, var(--primary) 18%, transparent);
  color: var(--foreground);
}
.shapes svg { width: 3.4rem; height: auto; fill: currentColor; }
