.burn-mark { fill: none; stroke: var(--plan); stroke-width: 1.5; }
.burn-mark.selected { fill: #ffc86129; stroke-width: 2; }

.plan-arrow {
  fill: none;
  stroke: var(--plan);
  stroke-width: 2;
  stroke-linecap: round;
  stroke-linejoin: round;
}
