.aiming {
  position: absolute;
  inset: 0;
  cursor: crosshair;
  touch-action: none;
  user-select: none;
  -webkit-user-select: none;
}

.plan-arrow {
  fill: none;
  stroke: var(--plan);
  stroke-width: 2;
  stroke-linecap: round;
  stroke-linejoin: round;
}
