.order { display: flex; align-items: center; justify-content: space-between; gap: 0.5rem; }
.order button { flex: none; }
.roster { gap: 0.25rem; }
.roster > :global(li) { padding: 0; border: 0; gap: 0.1rem; background: none; }
.dancer-row {
  display: grid;
  flex: 1;
  grid-template-columns: auto minmax(0, 1fr) 3.9rem 5.6rem auto;
  align-items: center;
  gap: 0.25rem;
}
.dancer-row :global(input), select { min-width: 0; width: 100%; padding-inline-start: 0.45rem; }
.dancer-row :global(input) { padding-inline-end: 0.2rem; }
