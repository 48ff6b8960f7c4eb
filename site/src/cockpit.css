.console {
  --dial: 120px;
  position: relative;
  display: grid;
  grid-template:
    "burns burns burns burns" auto
    "orbit approach thrusters time" 148px / 290px 300px 240px 240px;
  justify-content: center;
  gap: 10px;
  padding: 0 16px 16px;
}

.panel.burns { grid-area: burns; padding: 5px; }
.orbit { grid-area: orbit; }
.approach { grid-area: approach; }
.thrusters { grid-area: thrusters; }
.time { grid-area: time; }

.radio {
  position: relative;
  align-self: center;
  margin: 0 16px 10px;
  padding: 8px 20px;
  border: 1px solid var(--line);
  border-radius: 22px;
  background: var(--glass);
  font-size: 16px;
  text-align: center;
}

.radio.gentle { border-color: currentColor; color: var(--gentle); }
.radio.urgent { border-color: currentColor; color: var(--too-fast); font-weight: 600; }
.radio b { color: var(--gentle); }

.stopped {
  position: absolute;
  inset: 8px 0 auto;
  margin: 0;
  color: var(--plan);
  font-size: 12px;
  letter-spacing: 0.14em;
  text-align: center;
  text-transform: uppercase;
}

@media (max-width: 1140px) {
  .console {
    grid-template: "burns burns burns" auto "approach thrusters time" 148px / minmax(0, 300px) 1fr 1fr;
  }

  .orbit { display: none; }
}

@media (max-width: 760px) and (orientation: portrait) {
  .console {
    --dial: 76px;
    grid-template: "approach approach" auto "burns burns" auto "thrusters time" 124px / 1fr 1fr;
    gap: 6px;
    padding: 0 8px 8px;
  }

  .panel { padding: 8px; }

  /* There's always room for two lines, so that the sky doesn't jump when the advice changes. */
  .radio {
    align-self: stretch;
    align-content: center;
    min-height: 54px;
    margin: 0 8px 6px;
    padding: 4px 10px;
    border-radius: 16px;
    font-size: 14px;
  }
}

/* The sky is short here, and the caption needs more of it above the comet than the dots do below. */
@media (max-height: 700px) {
  .stage :global(.sky) { top: 9px; }
  .stopped { top: 0; font-size: 10px; }
}

@media (max-height: 520px) {
  .console { --dial: 84px; grid-template-rows: auto 108px; gap: 6px; padding: 0 8px 6px; }
  .panel { padding: 6px; }
  .panel.burns { padding: 2px 5px; }
  .radio { margin-bottom: 4px; padding: 3px 14px; font-size: 13px; }
  .stopped { inset: 0 10px auto; text-align: left; }
}
