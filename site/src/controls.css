.pad {
  display: grid;
  grid-template: "earlier up later" 1fr "back down forward" 1fr / 1fr 1fr 1fr;
  gap: 6px;
  height: 100%;
}

button {
  position: relative;
  flex-direction: column;
  gap: 0;
  height: auto;
  min-width: 0;
  padding: 4px 0;
  font-size: 12px;
  touch-action: none;
  user-select: none;
  -webkit-user-select: none;
}

button :global(svg) { width: 22px; height: 22px; }

.thruster-forward { grid-area: forward; }
.thruster-back { grid-area: back; }
.thruster-up { grid-area: up; }
.thruster-down { grid-area: down; }

.earlier { grid-area: earlier; }
.later { grid-area: later; }
.timing { box-shadow: inset 0 0 0 1px var(--line); color: var(--plan); }

.count {
  position: absolute;
  top: -5px;
  right: -3px;
  min-width: 22px;
  padding: 1px 5px;
  border-radius: 11px;
  background: var(--plan);
  color: var(--space);
  font-size: 13px;
  line-height: 20px;
}

button.advised { box-shadow: 0 0 0 2px var(--too-fast), 0 0 16px var(--too-fast); }

button.held { background: var(--plan); color: var(--space); }

/* Layout: thin buttons */
@media (max-width: 359px), (max-width: 760px) and (max-height: 520px) {
  .pad { gap: 4px; }
  button { font-size: 11px; }
}
