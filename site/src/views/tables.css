section { display: grid; grid-template-columns: minmax(0, 1fr); gap: 0.4rem; align-content: start; }
section :global(th), section :global(td) { padding-inline: 0.3rem; }
section :global(td) { height: 2.1rem; padding-block: 0; }
section :global(:is(table, tr, th)) { --row-background: var(--card); background: var(--card); }
.tape, .faces { container-type: inline-size; }
.sheet { margin-inline: 0; padding-inline: 0.25rem; }
.name { display: inline-block; min-width: 4.6em; max-width: 11em; white-space: normal; overflow-wrap: anywhere; }
.pose { display: inline-block; color: var(--primary-text); }
section.tape > header { flex-wrap: wrap; row-gap: 0.2rem; }
.stage-size, .rounding, .stay, .not-final { margin: 0; }
.stay, .not-final, .worst.over { font-weight: 700; }
.camera-places { display: grid; gap: 0.3rem; margin: 0; padding: 0; list-style: none; }
.camera-places li { display: flex; align-items: baseline; gap: 0.5rem; margin: 0; }
.lens { flex: none; }
.measure { white-space: nowrap; }
.share { display: inline-flex; align-items: center; gap: 0 0.2rem; vertical-align: middle; color: var(--muted-foreground); }
.share.blocked { color: var(--blocked); font-weight: 700; }
.share svg { width: 16px; height: 22px; }

/* Each has room for "100%", so that all the cameras' columns are equally wide. */
.percent { min-width: 2.6em; }
.covers { fill: #e0203f; opacity: 0.85; }

@media screen and (max-width: 34rem) {
  section :global(:is(th, td)) { padding-inline: 0.2rem; font-size: 0.8rem; white-space: normal; }
  .share svg { display: none; }
  .faces :global(th > span) { display: block; width: min-content; }

  /* This hides the column "Most", which repeats one camera's share. It's the last column, unless
     "Worst" follows it. It goes by position, since a column's class doesn't reach its heading. */
  .faces:not(.has-worst) :global(:is(th, td):last-child),
  .faces.has-worst :global(:is(th, td):nth-last-child(2)) { display: none; }
}

/* A measurement never breaks, so the rest of the table has to make room for the longest. */
@container (max-width: 31em) {
  section :global(:is(th, td)) { padding-inline: 0.25rem; font-size: 0.8rem; }
  .tape .name { min-width: 3.5em; }
}

/* To make room for the cameras, a heading's arrow goes under it. Four take more than that, so then
   every share goes under its face, and every letter under its "From". */
@container (max-width: 39em) {
  .faces :global(th button) { position: relative; }
  .faces :global(th button svg) { position: absolute; top: calc(50% + 0.4em); left: calc(50% - 0.4em); width: 0.8em; height: 0.8em; }
  .has-most-cameras .share { flex-direction: column; align-items: start; padding-top: 0.2rem; }
  .has-most-cameras :global(th > span) { display: block; width: min-content; white-space: normal; }
}

/* A phone has no room for both beside a name, so one goes under the other. */
@container (max-width: 23.5rem) {
  .tape :global(tr) {
    display: grid;
    grid-template-columns: 3.75rem minmax(0, 1fr) auto;
    align-items: center;
    padding-block: 0.2rem;
    border-bottom: 1px solid var(--border);
  }
  .tape :global(tr > *) { height: auto; border: 0; box-shadow: none; }
  .tape :global(tr > :nth-child(-n + 2)) { grid-row: span 2; }

  /* Four cameras' columns leave it little room too. */
  section.has-most-cameras :global(:is(th, td)) { padding-inline: 0.15rem; }
}

/* The screen has the verdict to say this, and its table would jump as the search ended. */
@media screen {
  .not-final { display: none; }
}

@media print {
  /* A table that runs on to another page repeats its headings, so the warning follows "Dancer". */
  .unfinished :global(thead th:nth-child(2))::after { content: " (marks not final)"; }

  /* So that the room and thirty marks fit one sheet of A4. */
  section :global(td) { height: 1.55rem; }
  .tape .name { max-width: none; }
}
