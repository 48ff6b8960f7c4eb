.help { width: min(680px, 100vw - 20px); max-width: none; }

h2 { outline: none; font-size: 26px; }

p { color: var(--faint); }

b { color: var(--ink); white-space: nowrap; }

.effects { display: grid; grid-template-columns: 1fr 1fr; gap: 8px; }

figure { margin: 0; padding: 6px 10px 10px; border-radius: 12px; background: var(--space); }

svg { display: block; width: 100%; }

figcaption { color: var(--faint); font-size: 13px; }

.level { stroke: var(--line); }

polyline {
  fill: none;
  stroke: var(--forecast);
  stroke-width: 3;
  stroke-dasharray: 0 7;
  stroke-linecap: round;
}

.help :global(dl.shortcuts) { font-size: 13px; }
.help :global(dl.shortcuts > div) { padding-block: 3px; }
