hgroup { position: relative; z-index: 1; padding: 6vh 20px 0; text-align: center; }

h1 { margin: 0; font-size: clamp(42px, 9vmin, 84px); line-height: 1.05; text-shadow: 0 0 40px #b3b9ff66; }

h1 small { display: block; color: var(--faint); font-size: 0.38em; font-style: italic; }

hgroup p { max-width: 34em; margin: 14px auto 0; color: var(--faint); font-size: 17px; }

em { color: var(--ink); }

nav {
  position: relative;
  display: grid;
  grid-template-columns: repeat(3, minmax(0, 290px));
  justify-content: center;
  gap: 14px;
  padding: 0 16px 6vh;
}

nav button.panel {
  display: grid;
  justify-content: stretch;
  gap: 4px;
  height: auto;
  padding: 18px 20px;
  background: var(--glass);
  color: var(--faint);
  text-align: left;
  white-space: normal;
  transition: border-color 0.15s, translate 0.15s;
}

nav button.panel:hover { border-color: var(--forecast); translate: 0 -3px; }

strong { color: var(--ink); font: 500 24px var(--font-heading); }

.beads { display: flex; gap: 6px; margin-bottom: 6px; }

.beads i {
  width: 12px;
  height: 12px;
  border-radius: 50%;
  background: radial-gradient(circle at 35% 30%, #fff, #e4dcf5 45%, #7d86b8);
}

.best { display: flex; align-items: center; gap: 8px; margin-top: 8px; color: var(--forecast); font-weight: 600; }

/* Layout: narrow */
@media (max-width: 760px) {
  hgroup { padding-top: 28px; }
  hgroup p { font-size: 15px; }
  .stage { min-height: 130px; }
  nav { grid-template-columns: minmax(0, 420px); gap: 8px; padding-bottom: 16px; }
  nav button.panel { position: relative; gap: 0; padding: 10px 16px; }
  strong { font-size: 20px; }
  .beads { position: absolute; top: 16px; right: 16px; gap: 4px; }
  .best { margin-top: 2px; }
}
