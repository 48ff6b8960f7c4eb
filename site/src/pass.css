.pass { color: var(--ink); }
.pass.gentle { color: var(--gentle); }
.pass.too-fast { color: var(--too-fast); }

.ring-then { fill: currentColor; fill-opacity: 0.07; stroke: currentColor; stroke-opacity: 0.7; }

line { stroke: currentColor; opacity: 0.3; }

.marker { fill: var(--space); stroke: currentColor; stroke-width: 2; }

text { stroke: var(--space); stroke-width: 3; paint-order: stroke; text-anchor: middle; }

.verdict { fill: currentColor; font-size: 14px; font-weight: 600; }
.when { fill: var(--faint); font-size: 12px; }
