# Visiting the String of Pearls

A comet has broken into a line of pieces that circle a giant planet. Dock a probe with each of them,
in an orbit where speeding up makes you fall behind. There are three comets, and each mission ends
with a fuel score and a drawing of your route, which you can save.

It's a web page of HTML and SVG, written in Stet. Stet's pages are experimental, and this one has
only been tried in Chromium.

    stet run --watch    # serves it at http://127.0.0.1:8080 (needs Node 22.15 or later)
    stet test           # some of the tests need Chromium
    stet prove

## How to play

You watch from the middle fragment. Ahead is to the right, and the planet is below.

- **The arrow keys,** W, A, S and D, or the buttons fire a puff of 1 cm/s. Hold one to repeat it.
- **The dots** show where you'll coast in the next orbit and a half. Steer them into a ring, and
  brake there if you're too fast. The clock slows for a fast arrival.
- **Space** stops and starts the clock. While it's stopped, puffs go into a plan, which is free until
  you fire it. Dragging across the sky plans too. The clock also stops at each docking.
- **F** runs faster, **Z** gives a close-up, **R** retries the hop, and **?** opens the help.

To dock, be within 300 m of a fragment, at no more than 5 cm/s relative to it. Exactly at a limit is
enough. So that rounding can't spoil that, each limit has a leeway of half a millionth: 0.0000005 m
and 0.0000005 cm/s. A reading that's over by more never shows as less than 301 m or 5.1 cm/s.
Docking is judged at each tick, which is ten seconds of flight. So a burn that brings you just within
a limit isn't enough if you're over it again by the next tick.

A docked probe is reeled in, and rides on its fragment until its next puff. A mission ends when you
have every sample, when the battery runs out, when the probe is more than 30 km from the middle
fragment, or when you end it. The score is the fuel that's left, times the share of the samples that
you took, rounded down. A complete mission wins gold within the comet's par, silver within twice
that, and otherwise bronze. A retry goes back to the latest docking, with the fuel and time that you
had then, at no cost. The browser keeps your best scores, but not a mission that's under way.

## The rules that it keeps

These are proved, of the code in flight.stet, forecast.stet, mission.stet, score.stet, logbook.stet
and bests.stet.

- **The forecast is the real motion.** Each point of its path is exactly where the probe will be at
  that tick if its engines stay off, and it says "will dock" just when the probe takes a sample along
  that path. The pass that it marks is within both limits just when it's a docking. Firing a plan
  gives exactly the flight that was previewed.
- **A sample takes both a small distance and a small speed.** One is awarded at a tick exactly when
  the probe is within 300 m of a fragment that it hasn't sampled, at no more than 5 cm/s relative to it.
  Those are the figures as the game works them out, with the leeway above.
- **Each fragment gives one sample** at most, and a complete mission has one from every fragment.
- **Coasting never spends fuel.** A burn costs its puffs, the tank never goes below empty, and the
  fuel that's gone equals the burns on record. The hops in the log add up to the fuel and time used.
- **The score** is the fuel that's left for a complete mission, is never more than that, and is
  nothing without a sample. Only a complete mission can become a best, and it never replaces a better one.

These are only tested.

- The law of motion is right. It's the Clohessy-Wiltshire solution, which is for small distances on
  a circular orbit, and it's compared with a separate model of Newton's gravity.
- Rounding stays within the leeway. On each comet, up to a mission's last tick, an arrival that's
  exactly at a limit by the law of motion docks, and one that's over by more than a millionth doesn't.
  The readings and their check marks agree.
- How hard and which way a puff pushes, that thrusting forward raises the orbit and falls behind, and
  that the middle fragment stays put.
- Each comet can be finished in time for gold.
- Which pass the forecast marks, the advice, the pace of the clock, the endings, the medals and the
  score for part of a mission.
- Everything on the page: that the keys, buttons and drags call those rules, that the dots, gauges,
  log and drawing show them, that scores are saved, and that it fits a phone. No test listens to the sound.

## The code

It's all in site/src, with each file's tests and styles beside it.

| | |
|-|-|
| The rules, with no vars or views | orbit, comets, flight, forecast, mission, score, logbook, bests |
| Other plain functions | advice, pace, camera, thruster, tour, vector, words |
| State and input | game, controls, commands, aiming, viewport, sound |
| The screens | title, cockpit and debrief. The other files draw their parts |

It uses Stet's look, icons, dialog, shortcuts, data_table, zoomable and gestures. It leaves out a few
parts that might have fitted:

- The thrusters' keys don't use shortcuts, which doesn't hear a key being let go.
- The live sky isn't zoomable, since there a drag and the arrow keys steer the probe.
- A sample isn't announced by a toast, which would cover the controls. The advice line says it.
