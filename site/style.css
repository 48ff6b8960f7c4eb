@import "stet/look";

@palette { color: #6fd6f2; gray: cool }

/* Each color means one thing, wherever it appears. */
:root {
  --space: #070a18;
  --ink: #eef1fb;
  --faint: #a5aecb;
  --line: #ffffff1f;
  --glass: #0a0e20e0;
  --forecast: #7fdcf7;
  --plan: #ffc861;
  --gentle: #7cf0b4;
  --too-fast: #ff9283;
  --pearl: #f6ecff;
  --secondary: #232a47;
  --radius: 12px;
  --font-heading: "Iowan Old Style", "Palatino Linotype", Palatino, Georgia, serif;
}

body {
  margin: 0;
  background: var(--space);
  color: var(--ink);
  font-variant-numeric: tabular-nums;
}

h1, h2 { font-weight: 500; letter-spacing: 0; }

main { position: relative; isolation: isolate; overflow: clip; }

.screen {
  display: flex;
  flex-direction: column;
  min-height: 100dvh;
}

/* The sky fills whatever room the rest of a screen leaves. */
.stage { position: relative; flex: 1; min-height: 220px; }

.panel {
  min-width: 0;
  padding: 12px;
  border: 1px solid var(--line);
  border-radius: 16px;
  background: var(--glass);
}
