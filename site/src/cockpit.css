.console {
  position: relative;
  display: grid;
  grid-template: "orbit approach thrusters time" 148px / 260px 340px 240px 240px;
  justify-content: center;
  gap: 10px;
  padding: 0 16px 16px;
}

.thrusters { grid-area: thrusters; }
.time { grid-area: time; }
