# Reviews

## 2027-01-09, at 50e7804

I played the built page in headless Chromium 156, looking where the review below didn't, and found no new
bug. The code hasn't changed since that review, so its bug and its questions still stand.

### For the owner to decide

I saw each of these on the page. None breaks a rule in SPEC.md or README.md, but each could hurt a player.

- **In the middle of a brake, the gauges can switch to another fragment, and show the speed as slow
  enough.** On Loose Strand, fire 8 Back and 5 Down. At "Brake now", tap as advised, four times a second.
  After nine taps the advice is "Brake now, or you'll pass C and dock with D", and the gauges read "Distance
  to D 2.55 km" and "Relative speed 4.3 cm/s", with a check mark. The probe is still in C's ring, at over
  11 cm/s, which isn't shown. The gauges went to D and back twice in that brake.
- **A brake that's planned with the clock stopped loses its advice after one tap.** README.md says that you
  can always stop in the ring and plan the whole brake. On Seed Pearls, fire 3 Back, stop the clock at
  "Brake now: tap Back", and tap Back once. It says "That will dock with B. Press Space or Fire", and the
  gauges go to B. That's true, but nothing says that it gives up A, as it does after the same tap by hand.
- **Obeying "Hold on" can cost the docking.** On Loose Strand, fire 13 Back and 8 Up. In G's ring it says
  "Hold on. The probe will slow down by itself, and that's free", which saves 2 cm/s of 34. Start half a
  second after "Brake now", at four taps a second, and the probe leaves the ring at 9.5 cm/s with 27 puffs
  spent. The same taps, begun during "Hold on", dock. It's the same at C with 14 Back and 15 Down. README.md
  warns only of a path that barely grazes a ring. It's rare: in my model, a slightly slower player
  missed 10 of 767 fast arrivals.
- **A finger that slides off a thruster goes on firing it.** With the clock running, touch Back, slide 200
  pixels away, and lift after a second and a half. That spent 14 puffs. With a mouse it spent one.
- **A reload on the score screen loses the drawing and "Retry last hop".** On Seed Pearls, dock with A and
  B, let the battery run out, and reload. It opens on the choice of comets, so both hops have to be flown
  again. README.md says that an ended mission isn't kept, but the page doesn't.

### What else I tried

- The advice, against a separate model, on some 2,000 first burns across the three comets. I flew seven of
  the doubtful arrivals on the page, in real time.
- Drags that leave the sky, fill the tank or meet Space, a pinch, two thumbs, and taps at a button's edge.
- The order of Tab, keys after the focused button is disabled, Caps Lock, and a Russian R, which does
  nothing, as README.md says.
- The cockpit at 30 window sizes, from 280×650 to 3840×2000. It fitted all but those that were 280 wide,
  or 340 high or less. On a phone, the log has to be scrolled sideways for the time of a hop to open space.
- The score, log and drawing for all four endings, and saving the drawing while it's zoomed.
- A retry of 280 single puffs. It ran at 60 frames a second, or 12 with the processor slowed six times, and
  a reload near the battery's end brought it back in 0.2 seconds.
- Storage that the browser blocks, leaving the page with a key held and coming back, a worse win in a second
  tab, and how many notes are played with the sound on and off.

I didn't try a real phone, another browser or a screen reader, or listen to the sound.

## 2027-01-09, at 9094a9a

I played the built page in headless Chromium 156, by keys, mouse and touch, and found one bug.

### Bug: a crash soon after a win loses both the best score and the mission

**Input.** In a browser with no saved best, finish Seed Pearls:

1. Plan 4 Back, and fire. A docks.
2. Plan 7 Back, press "Add burn", give that 3 Forward, and fire. B docks.
3. Plan 5 Back, and fire. The page says "Every pearl visited", "New best" and 101.
4. Two seconds later, kill the browser's processes with SIGKILL. Start it again on the same profile, and
   open the page.

**The right answer.** Seed Pearls shows "Gold pearl · best score 101". README.md says that the browser keeps
your best scores, and that a crash loses only the coasting since the latest burn, docking or stop. The same
kill during a mission loses nothing.

**What it did.** It opened on the choice of comets, and Seed Pearls said "Visit 3 fragments". There was no
best, no mission to go on with and no warning, and another reload brought nothing back.

The win was lost in five of ten kills, which came 2, 2, 5, 20 and 30 seconds after it. It was kept in the
others, at 10, 20, 40, 65 and 70 seconds, and after an ordinary quit. The losses at 20 and 30 seconds were
with about half a minute's wait between the launch and step 1.

### For the owner to decide

README.md names each of these gaps, or leaves it open. I tried them, and each could hurt a player.

- **A retry drops burns that are over three orbits into the hop, with no notice, and for good.** The ticket
  asks for every burn back, and this is README.md's open question. It can happen early in a hop: on Seed
  Pearls, fire 1 Back, stop after half an orbit, plan 2 Back, press "Later" 55 times and press R. The plan
  is just "1 Back now". Time spent docked counts too: dock with A by 4 Back, coast there for 3.1 orbits,
  fire 7 Back and press R. The plan is "No puffs now".
- **With storage full, a reload silently goes back to an older state.** Launch Seed Pearls, fill the site's
  storage, dock with A by 4 Back and reload. The probe is at the launch with no sample. A best score that
  can't be saved does get a warning.
- **Ending a mission in a second tab forgets the one that the first tab still shows.** Stop the clock in
  mid-mission, and open a second tab. It opens on that mission, so press "End mission" there, as you must
  to choose another comet. The first tab looks unchanged, but reloading it gives the choice of comets.
- **The cockpit doesn't fit a small phone.** At 667×375, 740×360 and 320×568, Back, Down, Forward, Fast,
  Clear and "Retry hop" are partly or wholly below the screen. The page does scroll to them. It fits at
  360×640 and 844×390, which are the smallest sizes that are tested.

### What else I tried

- About 5,600 random steps on all three comets, against a separate closed-form model of the motion and the
  plan: puffs planned and by hand, moving, selecting, removing and clearing burns, stops, reloads, and single
  and double retries. I compared the tick, fuel, samples, burns, plan, "Will dock" and the score. They
  differed twice, when my driver let one more tick pass, and that tick docked as the model had forecast.
- The ticket's cases 1, 3 and 4, a retry of a held thruster, and a double tap on "Retry last hop" at 14
  window sizes.
- Keys and a held Escape while the help is open, a real kill just after a retry, and opening the saved
  drawing as a file.

I didn't try a real phone or another browser, or listen to the sound.
