# Reviews

## 2027-01-09, at 9094a9a

I played the built page in headless Chromium 156, by keys, mouse and touch, and found one bug.

### Bug: a crash soon after a win loses both the best score and the mission

**Input.** In a browser with no saved best, finish Seed Pearls:

1. Plan 4 Back, and fire. A docks.
2. Plan 7 Back, press "Add burn", give that 3 Forward, and fire. B docks.
3. Plan 5 Back, and fire. The page says "Every pearl visited", "New best" and 101.
4. Two seconds later, kill the browser's processes with SIGKILL. Start it again on the same profile, and
   open the page.

**The right answer.** Seed Pearls shows "Gold pearl · best score 101". README.md says that the browser keeps
your best scores, and that a crash loses only the coasting since the latest burn, docking or stop. The same
kill during a mission loses nothing.

**What it did.** It opened on the choice of comets, and Seed Pearls said "Visit 3 fragments". There was no
best, no mission to go on with and no warning, and another reload brought nothing back.

The win was lost in five of ten kills, which came 2, 2, 5, 20 and 30 seconds after it. It was kept in the
others, at 10, 20, 40, 65 and 70 seconds, and after an ordinary quit. The losses at 20 and 30 seconds were
with about half a minute's wait between the launch and step 1.

### For the owner to decide

README.md names each of these gaps, or leaves it open. I tried them, and each could hurt a player.

- **A retry drops burns that are over three orbits into the hop, with no notice, and for good.** The ticket
  asks for every burn back, and this is README.md's open question. It can happen early in a hop: on Seed
  Pearls, fire 1 Back, stop after half an orbit, plan 2 Back, press "Later" 55 times and press R. The plan
  is just "1 Back now". Time spent docked counts too: dock with A by 4 Back, coast there for 3.1 orbits,
  fire 7 Back and press R. The plan is "No puffs now".
- **With storage full, a reload silently goes back to an older state.** Launch Seed Pearls, fill the site's
  storage, dock with A by 4 Back and reload. The probe is at the launch with no sample. A best score that
  can't be saved does get a warning.
- **Ending a mission in a second tab forgets the one that the first tab still shows.** Stop the clock in
  mid-mission, and open a second tab. It opens on that mission, so press "End mission" there, as you must
  to choose another comet. The first tab looks unchanged, but reloading it gives the choice of comets.
- **The cockpit doesn't fit a small phone.** At 667×375, 740×360 and 320×568, Back, Down, Forward, Fast,
  Clear and "Retry hop" are partly or wholly below the screen. The page does scroll to them. It fits at
  360×640 and 844×390, which are the smallest sizes that are tested.

### What else I tried

- About 5,600 random steps on all three comets, against a separate closed-form model of the motion and the
  plan: puffs planned and by hand, moving, selecting, removing and clearing burns, stops, reloads, and single
  and double retries. I compared the tick, fuel, samples, burns, plan, "Will dock" and the score. They
  differed twice, when my driver let one more tick pass, and that tick docked as the model had forecast.
- The ticket's cases 1, 3 and 4, a retry of a held thruster, and a double tap on "Retry last hop" at 14
  window sizes.
- Keys and a held Escape while the help is open, a real kill just after a retry, and opening the saved
  drawing as a file.

I didn't try a real phone or another browser, or listen to the sound.
