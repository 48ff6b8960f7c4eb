.console {
  --dial: 120px;
  position: relative;
  display: grid;
  grid-template: "orbit approach thrusters time" 148px / 290px 300px 240px 240px;
  justify-content: center;
  gap: 10px;
  padding: 0 16px 16px;
}

.orbit { grid-area: orbit; }
.approach { grid-area: approach; }
.thrusters { grid-area: thrusters; }
.time { grid-area: time; }

.radio {
  position: relative;
  align-self: center;
  margin: 0 16px 10px;
  padding: 8px 20px;
  border: 1px solid var(--line);
  border-radius: 22px;
  background: var(--glass);
  font-size: 16px;
  text-align: center;
}

.radio.gentle { border-color: currentColor; color: var(--gentle); }
.radio.urgent { border-color: currentColor; color: var(--too-fast); font-weight: 600; }
.radio b { color: var(--gentle); }

.stopped {
  position: absolute;
  inset: 8px 0 auto;
  margin: 0;
  color: var(--plan);
  font-size: 12px;
  letter-spacing: 0.14em;
  text-align: center;
  text-transform: uppercase;
}
