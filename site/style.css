@import "stet/look";

@palette { color: #9b6bff }

/* Red is kept for a blocked face and orange for one at risk, so no camera or shirt has them. */
:root, .app {
  --radius: 10px;
  --font-size: 14px;
  --clear: light-dark(#0b7a4b, #5fe3a1);
  --blocked: light-dark(#c81e3c, #ff6378);
  --at-risk: light-dark(#a34f00, #ff9f43);
  --boards: light-dark(#f4f1fa, #241f33);
  --ink: #17131f;
}

.camera-0 { --camera: #ffcf5c; }
.camera-1 { --camera: #5cd3ff; }
.camera-2 { --camera: #f29bff; }
.camera-3 { --camera: #b8f06a; }

.shirt-0 { --shirt: #c9b6ff; }
.shirt-1 { --shirt: #9fe3d4; }
.shirt-2 { --shirt: #ffd9a8; }
.shirt-3 { --shirt: #a9c9ff; }
.shirt-4 { --shirt: #f3eea6; }
.shirt-5 { --shirt: #efc0ee; }
.shirt-6 { --shirt: #bfe6ad; }
.shirt-7 { --shirt: #e6e3f0; }

.app {
  display: grid;
  grid-template-columns: 23rem minmax(0, 1fr);
  align-items: start;
  gap: 1rem;
  max-width: 112rem;
  margin: 0 auto;
  padding: 1rem 1.25rem 2rem;
}

/* The list under the floor changes during a drag. The browser would scroll to keep what's below that
   still, and so move the floor. */
.app:has(.gripped) { overflow-anchor: none; }

main, aside { display: grid; gap: 1rem; align-content: start; min-width: 0; }

.masthead { grid-column: 1 / -1; display: flex; flex-wrap: wrap; align-items: center; gap: 0.25rem 1rem; }
.masthead h1 { display: flex; align-items: center; gap: 0.5rem; margin: 0; font-size: 1.4rem; }
.masthead h1 svg { width: 1.75rem; height: 1.75rem; color: var(--primary-text); }
.masthead p { margin: 0; color: var(--muted-foreground); }

.toolbar { display: flex; flex-wrap: wrap; gap: 0.25rem; margin-inline-start: auto; }

.panel {
  min-width: 0;
  padding: 0.9rem 1rem;
  border: 1px solid var(--border);
  border-radius: var(--radius);
  background: var(--card);
}
.panel > header { display: flex; align-items: center; justify-content: space-between; gap: 0.75rem; }
.panel h2 { margin: 0; font-size: 1.05rem; }

.plan-column { display: grid; grid-template-rows: auto 1fr; gap: 0.5rem; min-width: 0; }
.pair { display: grid; gap: 1rem; grid-template-columns: repeat(auto-fit, minmax(min(26rem, 100%), 1fr)); }

/* A camera's letter, in its color. */
.lens {
  display: inline-grid;
  place-items: center;
  width: 1.35rem;
  height: 1.35rem;
  border-radius: 5px;
  background: var(--camera);
  color: var(--ink);
  font-size: 0.85rem;
  font-weight: 700;
}

.form { display: grid; gap: 0.8rem; }
.fields { display: grid; grid-template-columns: repeat(2, minmax(0, 1fr)); gap: 0.6rem; }
.fields:empty { display: none; }
.fields label { font-size: 0.85rem; gap: 0.2rem; }
.fields input { min-width: 0; }
.note { margin: 0; font-size: 0.85rem; color: var(--muted-foreground); }

/* A dancer's mark number, in their shirt's color. */
.chip-number {
  display: inline-grid;
  place-items: center;
  width: 1.45rem;
  height: 1.45rem;
  border-radius: 50%;
  background: var(--shirt);
  color: var(--ink);
  font-size: 0.8rem;
  font-weight: 700;
}

@media screen and (min-width: 56.01rem) and (min-height: 56rem) {
  aside { position: sticky; top: 1rem; max-height: calc(100dvh - 2rem); overflow-y: auto; }
}

/* On a phone, the controls go between the floor and the rest, so that a change shows nearby. */
@media screen and (max-width: 56rem) {
  .app { grid-template-columns: minmax(0, 1fr); gap: 0.75rem; padding: 0.75rem 0.6rem 2rem; }
  .toolbar { margin-inline-start: 0; }
  .panel { padding-inline: 0.6rem; }
  main, .pair, .plan-column { display: contents; }
  aside { order: 1; }
  .monitors, .tape, .faces { order: 2; }
}

/* A printout is the sheet to tape the floor from. */
@media print {
  .app { display: block; padding: 0; }
  main { display: flex; flex-direction: column; gap: 0; }
  .pair { display: contents; }
  .monitors, .faces { order: 1; }
  aside, .toolbar, .masthead p, .segmented, .hint { display: none !important; }
  .verdict, .panel, .monitor { margin-top: 0.6rem; break-inside: avoid; }
  .floor svg { max-height: 9cm; }
  .chip-number, .lens, .monitor svg { print-color-adjust: exact; }
}
