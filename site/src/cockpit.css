.console {
  --dial: 120px;
  position: relative;
  display: grid;
  grid-template:
    "burns burns burns burns" auto
    "orbit approach thrusters time" 148px / 290px 300px 240px 240px;
  justify-content: center;
  gap: 10px;
  padding: 0 16px 16px;
}

.panel.burns { grid-area: burns; padding: 5px; }
.orbit { grid-area: orbit; }
.approach { grid-area: approach; }
.thrusters { grid-area: thrusters; }
.time { grid-area: time; }

.radio {
  position: relative;
  align-self: center;
  margin: 0 16px 10px;
  padding: 8px 20px;
  border: 1px solid var(--line);
  border-radius: 22px;
  background: var(--glass);
  font-size: 16px;
  text-align: center;
}

.radio.gentle { border-color: currentColor; color: var(--gentle); }
.radio.urgent { border-color: currentColor; color: var(--too-fast); font-weight: 600; }
.radio b { color: var(--gentle); }

.stopped {
  position: absolute;
  inset: 8px 0 auto;
  margin: 0;
  color: var(--plan);
  font-size: 12px;
  letter-spacing: 0.14em;
  text-align: center;
  text-transform: uppercase;
}

/* Layout: three panels */
@media (max-width: 1140px) {
  .console {
    grid-template: "burns burns burns" auto "approach thrusters time" 148px / minmax(0, 300px) 1fr 1fr;
  }

  .orbit { display: none; }
}

/* Layout: upright */
@media (max-width: 760px) and (max-aspect-ratio: 5/4) {
  .console {
    --dial: 76px;
    grid-template: "approach approach" auto "burns burns" auto "thrusters time" 124px / 1fr 1fr;
    gap: 6px;
    padding: 0 8px 8px;
  }

  .panel { padding: 8px; }

  /* There's always room for two lines, so that the sky doesn't jump when the advice changes. */
  .radio {
    align-self: stretch;
    align-content: center;
    min-height: 54px;
    margin: 0 8px 6px;
    padding: 4px 10px;
    border-radius: 16px;
    font-size: 14px;
  }
}

/* Layout: low */
@media (max-height: 700px) {
  /* There's more to show above the comet than below it, so the picture moves down. */
  .stage :global(.sky) { top: 9px; }
  .stopped { top: 0; font-size: 10px; }
}

/* Layout: small */
@media (max-width: 359px), (max-width: 760px) and (max-height: 620px), (max-height: 520px) {
  .console { --dial: 52px; gap: 4px; padding: 0 6px 6px; }
  .panel { padding: 4px; }
  .panel.burns { padding: 2px 4px; }
  .radio { margin: 0 6px 4px; padding: 3px 10px; font-size: 13px; }
}

/* Layout: upright and lower */
@media (max-width: 760px) and (max-height: 620px) and (max-aspect-ratio: 5/4) {
  .radio { min-height: 47px; }
}

/* Layout: sideways */
@media (max-height: 520px) and (orientation: landscape) {
  .console {
    grid-template: "burns thrusters time" auto "approach thrusters time" auto / 2fr 1fr 1fr;
  }

  .stopped { inset: 0 10px auto; text-align: left; }
}

/* Layout: wide sideways */
@media (max-height: 520px) and (min-width: 1141px) {
  .console {
    grid-template:
      "orbit burns thrusters time" auto
      "orbit approach thrusters time" auto / 250px 2fr 1fr 1fr;
  }
}
