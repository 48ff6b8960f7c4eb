.orbit { display: flex; align-items: center; gap: 10px; height: 100%; color: var(--forecast); }
.orbit.planned { color: var(--plan); }

svg { flex: none; width: var(--dial); height: var(--dial); }

.track { fill: none; stroke: #ffffff40; }
.comet { fill: var(--pearl); }
.here { fill: currentColor; stroke: var(--space); }

polyline {
  fill: none;
  stroke: currentColor;
  stroke-width: 2;
  stroke-dasharray: 0 5;
  stroke-linecap: round;
}

dl { display: block; margin: 0; }

dt, dd { margin: 0; color: var(--faint); font-size: 12px; font-weight: 400; line-height: 1.35; }

.height { margin-bottom: 4px; color: inherit; font-size: 17px; font-weight: 600; }
