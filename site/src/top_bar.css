header {
  position: relative;
  z-index: 1;
  display: flex;
  align-items: center;
  gap: 6px 24px;
  padding: 14px 20px;
}

h1 { margin: 0; font-size: 22px; white-space: nowrap; }

.samples { display: flex; gap: 6px; }

.samples span {
  display: grid;
  place-content: center;
  width: 26px;
  height: 26px;
  border: 1px dashed #ffffff59;
  border-radius: 50%;
  color: var(--faint);
  font: 13px var(--font-heading);
}

.samples .collected {
  border: none;
  background: radial-gradient(circle at 35% 30%, #fff, #e4dcf5 45%, #8d96c8);
  box-shadow: 0 0 12px #cfc4ff8c;
  color: var(--space);
}

dl { display: flex; gap: 20px; margin: 0 0 0 auto; }

.supply { --level: var(--forecast); width: 104px; }
.supply.low { --level: var(--too-fast); }

dt { margin: 0; color: var(--faint); font-size: 12px; }

dd {
  margin: 0;
  padding-bottom: 5px;
  background: linear-gradient(var(--level) 0 0), linear-gradient(var(--line) 0 0);
  background-position: bottom left;
  background-repeat: no-repeat;
  font-weight: 600;
}

.tools { display: flex; gap: 2px; }
.tools [aria-pressed] { background: none; }

/* Layout: icon bar */
@media (max-width: 1240px) {
  .tools span { display: none; }
}

/* Layout: slim bar */
@media (max-width: 900px), (max-height: 520px) {
  header { gap: 4px 14px; padding: 6px 10px; }
  h1 { font-size: 18px; }
  .samples { gap: 3px; }
  .samples span { width: 20px; height: 20px; font-size: 11px; }
  dl { gap: 10px; font-size: 13px; }
  .supply { width: 80px; }
}

/* Layout: wrapped bar */
@media (max-width: 760px) and (min-height: 521px), (max-width: 619px) {
  header { flex-wrap: wrap; justify-content: space-between; column-gap: 6px; }
  h1 { flex: 1 0 40%; }
  .samples { order: 1; }
  dl { order: 2; }
}

/* Layout: small */
@media (max-width: 359px), (max-width: 760px) and (max-height: 620px), (max-height: 520px) {
  header { gap: 0 6px; padding: 2px 8px; }
  .samples { gap: 2px; }
  .samples span { width: 17px; height: 17px; font-size: 10px; }
  dl { gap: 6px; }
  dt, dd { line-height: 1.2; }
  .supply { width: 78px; }
}
