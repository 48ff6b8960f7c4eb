.debrief {
  justify-content: center;
  gap: 14px;
  max-width: 1040px;
  margin: 0 auto;
  padding: 20px;
}

h1 { margin: 0; outline: none; font-size: clamp(26px, 4vw, 40px); text-align: center; }

.debrief :global(.zoomable-frame) { border: 1px solid var(--line); border-radius: 16px; }

.results { display: grid; grid-template-columns: 1fr 1fr; gap: 14px; }

.panel { display: grid; align-content: space-between; gap: 16px; padding: 18px; }
.log { align-self: start; padding: 8px 18px; }
.log :global(:is(div, table, thead, tr, th, td)) { background: none; }
.log :global(td) { height: auto; padding-block: 4px; }

.score {
  display: grid;
  grid-template: "label award" auto "points award" auto "working working" auto / auto 1fr;
  gap: 0 28px;
  margin: 0;
}

dt, dd { margin: 0; color: var(--faint); }

dt { grid-area: label; }
.points { grid-area: points; color: var(--ink); font: 60px / 1.1 var(--font-heading); font-variant-numeric: lining-nums; }
.working { grid-area: working; }
.award { grid-area: award; align-self: center; }

strong { display: flex; align-items: center; gap: 8px; color: var(--ink); font-size: 18px; }

.choices { display: flex; flex-flow: row wrap; gap: 8px; min-width: 0; margin: 0; padding: 0; border: none; }
.choices button { flex: 1 1 40%; white-space: nowrap; }
.choices .primary { flex-basis: 100%; }

@media (prefers-reduced-motion: no-preference) {
  .debrief { animation: appear 0.7s ease-out; }
}

@keyframes appear { from { opacity: 0; } }

/* Layout: narrow */
@media (max-width: 760px) {
  .debrief { padding: 16px 10px; }
  .results { grid-template-columns: minmax(0, 1fr); }
}
