@import "stet/look";

@palette { color: #6fd6f2; gray: cool }

/* Each color means one thing, wherever it appears. */
:root {
  --space: #070a18;
  --ink: #eef1fb;
  --faint: #a5aecb;
  --line: #ffffff1f;
  --glass: #0a0e20ed;
  --forecast: #7fdcf7;
  --plan: #ffc861;
  --gentle: #7cf0b4;
  --too-fast: #ff9283;
  --pearl: #f6ecff;
  --secondary: light-dark(#e8ebf5, #232a47);
  --popover: light-dark(#fff, #111733);
  --radius: 12px;
  --font-heading: "Iowan Old Style", "Palatino Linotype", Palatino, Georgia, serif;
}

body {
  margin: 0;
  background: var(--space);
  color: var(--ink);
  font-variant-numeric: tabular-nums;
}

h1, h2 { font-weight: 500; letter-spacing: 0; }

main { position: relative; isolation: isolate; overflow: clip; }

.screen {
  display: flex;
  flex-direction: column;
  min-height: 100dvh;
}

/* The sky fills whatever room the rest of a screen leaves. */
.stage { position: relative; flex: 1; min-height: 120px; }

.panel {
  min-width: 0;
  padding: 12px;
  border: 1px solid var(--line);
  border-radius: 16px;
  background: var(--glass);
}

.medal {
  display: inline-block;
  flex: none;
  width: 1.1em;
  height: 1.1em;
  border-radius: 50%;
  background: radial-gradient(circle at 35% 30%, #fff, var(--metal) 45%, #0006 140%);
  box-shadow: 0 0 10px var(--metal);
}

.medal-gold { --metal: #ffc23d; }
.medal-silver { --metal: #c3cce0; }
.medal-bronze { --metal: #c77f4b; }
