.clock {
  display: grid;
  grid-template: 1fr 1fr / 1fr 1fr 1fr;
  gap: 6px;
  height: 100%;
}

button { height: auto; min-width: 0; }

button:not(.go) { flex-direction: column; gap: 3px; padding: 4px 0; font-size: 12px; }

.go { grid-column: span 3; font-size: 16px; font-weight: 600; }

.go.planned { border-color: transparent; background: var(--plan); color: var(--space); }

[aria-pressed="true"] { background: #7fdcf733; color: var(--forecast); }

/* Layout: narrow */
@media (max-width: 760px) {
  .clock { grid-template-columns: auto auto auto; gap: 6px 4px; }
  button:not(.go) { font-size: 11px; }
}

/* Layout: thin buttons */
@media (max-width: 359px), (max-width: 760px) and (max-height: 520px) {
  .go { gap: 4px; padding: 0; font-size: 14px; }
}
