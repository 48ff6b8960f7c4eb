.scenery {
  position: absolute;
  inset: 0;
  z-index: -1;
  overflow: hidden;
  background:
    radial-gradient(70% 55% at 82% 8%, #2a1c5566, transparent),
    radial-gradient(60% 50% at 10% 40%, #10305555, transparent),
    linear-gradient(var(--space) 40%, #121838);
}

svg { position: absolute; width: 100%; max-width: none; }

.stars { height: 100%; fill: #dfe6ff; }

.planet { bottom: 0; height: 310px; overflow: visible; will-change: transform; }

.streaks { fill: none; stroke-linecap: round; opacity: 0.55; }

/* Layout: narrow */
@media (max-width: 760px) {
  .planet { height: 390px; }
}

/* Layout: narrow and lower */
@media (max-width: 760px) and (max-height: 620px) {
  .planet { height: 300px; }
}

/* Layout: short */
@media (max-height: 520px) {
  .planet { height: 140px; }
}
