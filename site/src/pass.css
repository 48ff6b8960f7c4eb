.pass { color: var(--ink); }
.pass.gentle { color: var(--gentle); }
.pass.too-fast { color: var(--too-fast); }

.ring-then { fill: currentColor; fill-opacity: 0.07; stroke: currentColor; stroke-opacity: 0.7; }

line { stroke: currentColor; opacity: 0.3; }

.marker { fill: var(--space); stroke: currentColor; stroke-width: 2; }

text { stroke: var(--space); stroke-width: 3; paint-order: stroke; text-anchor: middle; }

.verdict { fill: currentColor; font-size: 14px; font-weight: 600; }
.when { fill: var(--faint); font-size: 12px; }

/* The caption slides down rather than leave the sky, and its --headroom keeps it clear of "Clock
   stopped". Its --y is from the middle, and 50% is half the sky's height, which only the styles know. */
text { --headroom: 42px; translate: 0 max(0px, var(--headroom) - 50% - var(--y)); }

/* Layout: low */
@media (max-height: 700px) {
  text { --headroom: 20px; }
}
