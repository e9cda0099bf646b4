div.camera-row { grid-template-columns: auto repeat(3, minmax(0, 1fr)) auto; align-items: end; gap: 0.3rem; }
.lens { margin-bottom: 0.5rem; }
.camera-row button { margin-bottom: 0.2rem; }
