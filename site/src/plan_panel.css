.plan { display: flex; align-items: center; gap: 6px; }

ol {
  display: flex;
  flex: 1;
  gap: 6px;
  min-width: 0;
  margin: 0;
  padding: 0;
  overflow-x: auto;
  list-style: none;
  scrollbar-width: thin;
}

li { flex: none; margin: 0; }

.nothing { padding-left: 6px; color: var(--faint); font-size: 13px; }

button { flex: none; height: 40px; font-size: 12px; outline-offset: -2px; }

.burn { flex-direction: column; gap: 0; padding: 0 10px; line-height: 1.25; }
.burn[aria-pressed="true"] { background: #ffc86129; box-shadow: inset 0 0 0 1.5px var(--plan); }

b, .total { color: var(--plan); font-size: 13px; font-weight: 600; }
em { color: var(--too-fast); font-style: normal; }
small, dt { color: var(--faint); font-size: 11px; font-weight: 400; }

dl { display: block; flex: none; margin: 0 6px; text-align: right; }
dt, dd { margin: 0; line-height: 1.25; white-space: nowrap; }

/* Layout: upright or short */
@media (max-width: 760px) and (max-aspect-ratio: 5/4), (max-height: 520px) {
  .plan, ol { gap: 4px; }
  .burn { padding: 0 7px; }
  .edit { flex-direction: column; gap: 1px; padding: 0 5px; font-size: 11px; }
  dl { margin: 0 2px; }
}

/* Layout: short */
@media (max-height: 520px) {
  button { height: 32px; }
  .burn { line-height: 1.1; }
}
