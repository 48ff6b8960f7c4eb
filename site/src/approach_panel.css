.approach { display: flex; align-items: center; gap: 16px; height: 100%; }

.scope {
  flex: none;
  width: var(--dial);
  height: var(--dial);
  border: 1px solid var(--line);
  border-radius: 50%;
  background: var(--space);
}

.sights { stroke: var(--line); }

.ring { fill: none; stroke: #dfe6ff8c; stroke-dasharray: 4 4; }
.ring.met { fill: #7cf0b414; stroke: var(--gentle); stroke-dasharray: none; }

.blip { color: var(--too-fast); }
.blip.met { color: var(--gentle); }
.blip.far { color: var(--faint); }
.blip path { stroke: currentColor; stroke-width: 2; stroke-linecap: round; }
.blip circle { fill: currentColor; stroke: var(--space); }

dl { display: grid; gap: 8px; margin: 0; }

dt, dd { margin: 0; line-height: 1.25; white-space: nowrap; }

dt, .limit { color: var(--faint); font-size: 12px; font-weight: 400; }

.reading { display: flex; align-items: center; gap: 4px; font-size: 20px; font-weight: 600; }
.reading :global(svg) { width: 18px; height: 18px; }
.met .reading { color: var(--gentle); }

/* Layout: upright or short */
@media (max-width: 760px) and (max-aspect-ratio: 5/4), (max-height: 520px) {
  .approach { gap: 12px; }
  dl { flex: 1; grid-template-columns: 1fr 1fr; }
}

/* Layout: narrow or short */
@media (max-width: 760px), (max-height: 520px) {
  dl { gap: 2px; }
  dt, .limit { font-size: 11px; }
  .reading { font-size: 16px; }
}
