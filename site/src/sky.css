.sky { position: absolute; inset: 0; width: 100%; height: 100%; overflow: visible; }

.string { stroke: #ffffff1c; }

.trail { fill: none; stroke: #ffffff8c; stroke-width: 1.5; stroke-linejoin: round; }
.trail.earlier { stroke: #ffffff30; }

.ring { fill: none; stroke: #dfe6ff8c; stroke-dasharray: 4 4; }
.sampled .ring { stroke: var(--gentle); stroke-dasharray: none; opacity: 0.45; }

text { fill: var(--ink); font: 500 16px var(--font-heading); text-anchor: middle; }
.sampled text { fill: var(--gentle); }
