@import "stet/look";

@palette { color: #6fd6f2; gray: cool }

/* Each color means one thing, wherever it appears. */
:root {
  --space: #070a18;
  --ink: #eef1fb;
  --faint: #a5aecb;
  --line: #ffffff1f;
  --glass: #0a0e20ed;
  --forecast: #7fdcf7;
  --plan: #ffc861;
  --gentle: #7cf0b4;
  --too-fast: #ff9283;
  --pearl: #f6ecff;
  --secondary: light-dark(#e8ebf5, #232a47);
  --popover: light-dark(#fff, #111733);
  --radius: 12px;
  --font-heading: "Iowan Old Style", "Palatino Linotype", Palatino, Georgia, serif;
}

/* The layouts.

   A window is often in several at once, and where they disagree, the later rule in a sheet wins.
   CSS can't give a media condition a name, so each sheet spells it out, under a comment with its
   name from this list. test/layouts.sh checks that they agree. viewport.stet has the one width that
   the code goes by.

   Where the panels go. In a large window, there are four in a row, under the plan.

   - three panels: (max-width: 1140px)
     The orbit's panel is left out.
   - upright: (max-width: 760px) and (max-aspect-ratio: 5/4)
     A phone that's upright, or a narrow and nearly square window. The gauges, the plan and the
     controls are in three rows.
   - sideways: (max-height: 520px) and (orientation: landscape)
     A phone on its side. The plan goes beside the thrusters and not above them, which leaves more
     of the sky.
   - wide sideways: (max-height: 520px) and (min-width: 1141px)
     The same, with room for the orbit's panel.

   How large things are.

   - narrow: (max-width: 760px)
     The clock's buttons are closer, the planet is higher, and the title and score screens each have
     one column.
   - low: (max-height: 700px)
     Less of the sky is kept clear for "Clock stopped".
   - short: (max-height: 520px)
     The plan's row and the planet are lower.
   - narrow or short: (max-width: 760px), (max-height: 520px)
     The gauges have smaller words.
   - upright or short: (max-width: 760px) and (max-aspect-ratio: 5/4), (max-height: 520px)
     The gauges are side by side, and the plan's buttons have their words under their icons.
   - narrow and lower: (max-width: 760px) and (max-height: 620px)
     The planet sinks with the panels.
   - upright and lower: (max-width: 760px) and (max-height: 620px) and (max-aspect-ratio: 5/4)
     The advice keeps less room for its two lines.
   - small: (max-width: 359px), (max-width: 760px) and (max-height: 620px), (max-height: 520px)
     A small phone, or any phone on its side. The panels, the advice and the top bar have their
     least padding.
   - thin buttons: (max-width: 359px), (max-width: 760px) and (max-height: 520px)
     Just those small windows where the controls are short of width too, so their words are smaller.
     375×553 and 844×390 are small, but don't need this.

   The top bar.

   - icon bar: (max-width: 1240px)
     Its buttons have no words.
   - slim bar: (max-width: 900px), (max-height: 520px)
     Its title, samples and supplies are smaller.
   - wrapped bar: (max-width: 760px) and (min-height: 521px), (max-width: 619px)
     It wraps, usually to two rows. A touch screen has larger buttons, so there Loose Strand takes
     three at 320×553.
*/

body {
  margin: 0;
  background: var(--space);
  color: var(--ink);
  font-variant-numeric: tabular-nums;
}

h1, h2 { font-weight: 500; letter-spacing: 0; }

main { position: relative; isolation: isolate; overflow: clip; }

.screen {
  display: flex;
  flex-direction: column;
  min-height: 100dvh;
}

/* The sky fills whatever room the rest of a screen leaves. */
.stage { position: relative; flex: 1; min-height: 120px; }

.panel {
  min-width: 0;
  padding: 12px;
  border: 1px solid var(--line);
  border-radius: 16px;
  background: var(--glass);
}

.medal {
  display: inline-block;
  flex: none;
  width: 1.1em;
  height: 1.1em;
  border-radius: 50%;
  background: radial-gradient(circle at 35% 30%, #fff, var(--metal) 45%, #0006 140%);
  box-shadow: 0 0 10px var(--metal);
}

.medal-gold { --metal: #ffc23d; }
.medal-silver { --metal: #c3cce0; }
.medal-bronze { --metal: #c77f4b; }
