# Visiting the String of Pearls

A comet has broken into a line of pieces that circle a giant planet. You dock a probe with each of them,
in an orbit where speeding up makes you fall behind. There are three comets, and each mission ends with
a fuel score and a drawing of your route, which you can save.

The game is a web page of HTML and SVG, written in Stet. Stet's pages are experimental, and this one has
only been tried in Chromium.

    stet run --watch       # serves it at http://127.0.0.1:8080 (needs Node 22.15 or later)
    stet test --scripts    # some of the tests need Chromium
    stet prove

## Your first hop

1. Choose **Seed Pearls**. You watch from the middle fragment, with ahead to the right and the planet
   below. The clock is stopped, and the probe has 120 puffs of fuel. Fragment A lies ahead of it.
2. Press **Back**, or the left arrow key, four times. Slowing down drops you into a lower, faster orbit.
   The dots show where you'll go, and the advice now says "That will dock with A."
3. Press **Space** to fire that plan. In about half a minute the probe docks with A, with 116 puffs left.

Go on to B and C in the same way. Steer the dots into a fragment's ring, and brake there if the advice
says that you're too fast.

- **The arrow keys,** W, A, S and D, or the buttons work the thrusters. Hold one to repeat it.
- **Space** stops and starts the clock. While it's stopped, puffs go into a plan, which is free until
  you fire it. Dragging across the sky plans too.
- **, and .** move the selected burn earlier and later, and **N** adds another.
- **R** retries the hop, and gives you its burns back as the plan.
- **F** runs faster, **Z** gives a close-up, and **?** opens the help.

## What's proved, and what's only tested

Stet proves, for every input, the rules that a mission depends on. The forecast is the probe's real
motion, a sample takes both a small distance and a small speed, each fragment gives one sample, and
coasting never spends fuel. It also proves the main rules of the plan, a retry and the score, and a few
promises that the advice makes. The fine print marks each proved rule.

The rest is only tested. That includes whether the law of motion is the right one, most of the advice,
and whether anything gets saved. It also includes everything on the page: that the keys, buttons and
drags call the proved functions with the right mission and plan, and that the screens show their answers.
No test listens to the sound or times the frames. A crash and other keyboards are only imitated, and no
real phone or Mac has been tried.

The proofs take each comet's fragments, tank, battery and par as they're given. They're about calls that
return, so it isn't proved that the page never panics. An index or a sum that the compiler can't show to
be safe is checked at run time, though no rule relies on such a check.

## The fine print

A puff is one unit of fuel, and a burn is some puffs that fire together. A tick is ten seconds of flight.

### Flying and docking

These rules are proved.

- A puff adds 1 cm/s, the way that its thruster is named, and doesn't move the probe. Below 1 km/s,
  rounding changes a burn by no more than a billionth of a cm/s on each axis. Short of a retry or a
  launch, only puffs and the passing of time move or steer the probe.
- Only firing lowers the fuel. A burn costs its puffs, the tank never goes below empty, and the fuel
  that's gone equals the burns on record.
- You take a sample at a tick exactly when the probe is within 300 m of a fragment that it hasn't sampled,
  at no more than 5 cm/s relative to it, as the game works those out. Exactly at a limit is enough, and
  each has a leeway for rounding, of 0.0000005 m and 0.0000005 cm/s.
- A docking stops the clock, and the probe then rides on its fragment until its next puff.
- Only a tick docks. So a burn that brings you just within a limit isn't enough if you're over it again
  by the next tick, even though both gauges showed check marks.
- The comet, the burns and the tick settle the whole mission, and the place that a retry goes back to. So
  the pace can't change a flight, and a burn does the same whether it's planned or fired by hand.

These are only tested.

- The law of motion is the Clohessy-Wiltshire solution, which is for small distances on a circular orbit,
  and it agrees with a separate model of Newton's gravity. Thrusting forward raises the orbit and falls
  behind, and the middle fragment stays put.
- Rounding stays within the leeway, on each comet and up to a mission's last tick. An arrival that's
  exactly at a limit by the law of motion docks, and one that's over by more than a millionth doesn't.
- The readings agree with their check marks. One that's beyond the leeway never shows as less than 301 m
  or 5.1 cm/s.

### The forecast and the plan

A plan is a list of burns, each with its own tick. These rules are proved.

- Each point of the forecast is exactly where the probe will be at that tick, if only the plan's burns
  fire. It looks three orbits ahead, and stops at a docking or the mission's end.
- It says "will dock" just when the probe takes a sample along that path, and then its fragment, time and
  figures are those of that docking. Any other pass that it marks is a moment that the probe really has,
  and is over a limit.
- The plan's burns are in time order, from now to three orbits ahead. A puff, planned or fired, is refused
  just when the tank couldn't then pay for them all, including any that the forecast doesn't reach.
- One burn is selected just when the clock is stopped, and a puff, a move or Remove changes no other.
  Stopping the clock selects a burn for now, and adds an empty one if there's none.
- Starting the clock fires what's set for now and drops the empty burns, which doesn't change the
  forecast. Stopping it and starting it again changes neither the mission nor the plan, even across a
  reload.
- A plan that's left alone fires just the burns that the forecast reached. Each fires once, at its own
  tick, and only then does its fuel go. Those at the same tick each cost their own puffs. The clock runs
  on, and a puff by hand fires at once and leaves the plan alone.
- A docking, a launch and the mission's end drop every waiting burn at no cost, even one that's set for
  that very tick.

These are only tested, as is the choice of which pass to mark when the probe won't dock. The tests also
compare a session with a plain model of the plan's rules.

- The burns are listed with their total, and marked on the dots. One that the dots don't reach is listed
  as "won't fire". The marked pass and the advice judge the whole path.
- Clicking a listed burn selects it, and the thrusters and drags then change that one.
- **Earlier** and **Later** move the selected burn by 72 ticks, and repeat when held. Burns may pass one
  another.
- **Add burn** puts its burn, which is proved to be empty, at the marked pass if that's after every burn.
  Otherwise it goes 72 ticks after the last, within the three orbits.
- **Remove** drops the selected burn, and **Clear** drops them all. On a stopped clock, either leaves a
  burn for now selected.
- Add burn, a drag or a click on a listed burn stops a running clock, but Clear leaves it running. Earlier,
  Later and Remove do nothing while it runs.

### The advice and braking

These rules are proved.

- The advice promises a docking just when the forecast does, and with the same fragment. If it offers a
  tap to dock now, that tap, made at once, takes a sample at the next tick.
- It never says "Brake now", or offers a tap to dock, if the plan leaves no fuel for it.
- It only says to hold on if the forecast has a slower moment in the ring, and only calls that free if no
  waiting burn fires first.
- It only says "Retry the hop, or end the mission" if the probe isn't docked, and would coast to the
  mission's end with no more samples.
- Whenever it says "Brake now", a tick is given 150 ms, six times as long as usual, with Fast on or off.
  The gauges are then given the real probe, and an unsampled fragment whose ring it's in.
- A planned brake doesn't give up its fragment unannounced. Suppose that the clock is stopped in the ring
  of an unsampled fragment, the selected burn is for now and has a puff, and there's fuel for another. If
  the dots dock with a fragment whose ring you aren't in, the advice says so, and still says "Brake now".
  A stopped clock only gives that warning in such a ring, with such a burn and that fuel, and of a docking
  with another fragment.

These are only tested, as are the rest of the advice and all of its words.

- With the clock running, the same warning lasts for 20 ticks after a puff by hand, if there's fuel for
  another. Either way, you can still take that other docking.
- The advice says "Brake now" when you need to brake, and names the right thruster. At other times, the
  gauges and their small picture show the fragment of the marked pass.
- The page's clock really waits those 150 ms, and it also slows for a fast arrival. On three hops, a
  player docks who starts braking half a second late, and taps four times a second.

That isn't always time enough. A path that barely grazes a ring may be out again before you've tapped
enough. Waiting out "Hold on" can also leave too little time to brake on a very fast arrival, such as
13 Back and 8 Up on Loose Strand. You can always stop the clock in the ring, and plan the whole brake.

### Retries

R, "Retry hop" and "Retry last hop" all do the same. These rules are proved.

- A retry restores the whole mission, with its fuel, time and route, as it was at the latest docking that
  didn't end it, or else at the launch. So it costs nothing, and doesn't undo a docking that the mission
  went on from.
- It stops the clock, and makes an ordinary plan of the burns that you've fired since then, followed by
  those still in the plan. Each comes back once and in order, with its tick and its puffs, and each puff by
  hand is a burn of its own.
- It leaves out empty burns, waiting ones that a docking or the mission's end had dropped, and any that
  are more than three orbits into the hop, since a plan only goes as far as the dots do.
- The first burn is selected, even if it's for later. If none comes back, an empty burn for now is.
- You get the same burns back after stopping or starting the clock, reloading or letting the plan fly on,
  so long as the hop hasn't ended. A second retry changes nothing.

It's only tested that a hop which is retried and left alone is flown just as it was, if its burns were
within three orbits.

### The end of a mission

These rules are proved.

- A mission ends when you end it, or at the tick when it has a sample from every fragment, the battery
  runs out, or the probe is more than 30 km from the middle fragment. It then stays just as it is until
  you retry or launch another.
- The score is the fuel that's left, times the share of the samples that you took, rounded down. A
  complete mission wins gold within the comet's par, silver within twice that, and otherwise bronze.
- The log gives each docking the fuel and time used since the one before. It adds up, and ends where the
  probe is.
- The route begins at the launch, is in order, and has every docking and at least every eighth tick. It's
  only ever added to, with the probe's place at that moment. Each burn is recorded where and when it fired.

These are only tested.

- Each comet can be finished in time for gold.
- If a mission ends by itself, the buttons under the score wait a second, so that a late tap on a thruster
  can't press one.

### What the browser keeps

The browser keeps your best scores, and one mission that's under way. These rules are proved.

- A mission is a new best just when it's complete and uses less fuel than any saved best for its comet.
  That includes one that an earlier version of the page saved, and the better of the two is the one that
  counts. Entering a mission never makes a best worse.
- Any saved best from no puffs to a full tank is believed. Any other is ignored until a complete mission
  replaces it.
- If a mission comes back after a reload, it's exactly the one that was kept, with its route, its plan and
  its place for a retry. The clock is stopped, and if it was stopped already, the same burn is selected.
  The page flies the kept burns again, checks each time that they give what was kept, and refuses the
  mission if they don't. So every proved rule holds of it, whatever was in storage.

These are only tested.

- The page opens straight on a good mission, with Fast off. One that can't be read, that couldn't have been
  flown, or whose plan breaks a rule is ignored whole, and the page opens on the choice of comets.
- The mission is kept at each launch, burn, docking, retry, stop of the clock and change to the plan.
  Leaving, hiding or closing the page stops the clock.
- A crash loses no best, and only the coasting since the mission was last kept. What it took comes back a
  moment after the page opens, so an earlier state may show until then.
- A launch replaces the kept mission. One that has ended isn't kept, until "Retry last hop" puts it under
  way again.
- Each tab plays its own mission, and the next page to open gets what was kept last. Ending a mission in
  one tab doesn't erase what another has kept since. Nor does closing or reloading a tab whose mission and
  plan haven't changed, so reloading that tab gives it the other's mission.
- If the browser won't store the mission, the game goes on without a warning. A best that can't be saved
  does get a warning, and is tried again when the next mission ends.

### Keys and screens

These are only tested.

- The keys are named by the letters that they type, on any keyboard. A key with some other letter fires a
  thruster if it's where an American keyboard has W, A, S or D.
- A held key or button is let go when the clock stops or starts, the help opens, Command is pressed or you
  leave the window. So is a button that the finger or the mouse slides off, and sliding back or onto
  anything else presses nothing.
- The whole cockpit is in view, with the marked pass's caption in the sky, on a screen of at least 320×553
  upright or 640×360 on its side. Only a long plan scrolls, sideways within its own row.

## The code

The code is in site/src, with each file's tests and styles beside it. site/style.css has the shared styles,
and names the layouts.

| Kind | Files |
|-|-|
| The rules, with no vars or views | orbit, comets, flight, plan, forecast, mission, session, record, score, logbook, bests |
| The advice | advice chooses it, and wording gives its words and tone. gauges and pace follow it |
| Only proofs | advice_proofs, left_alone_proofs, retry_proofs |
| Other plain functions | camera, thruster, tour, vector, words |
| State and input | keeping holds the session, and saves it and the bests. game has its handlers and the clock. The rest are controls, commands, aiming, viewport and sound |
| The screens | app shows title, cockpit or debrief. The other files draw their parts |
| Tests that cross files | arrivals, braking, retry |
| The tests' helpers | pilots flies by the rules, and player works the page |

The mission is in one `Session`, which only the methods in session.stet can alter, so the proved rules cover
every handler. A handler can only change it through keeping.stet, which saves the change. The compiler also
checks that the page fires only by way of `nudge`, `toggle_pause` and `step` in game.stet, passes time only
by way of `step`, and from the clock's task fires only what a tick finds in the plan. The one exception is
the replay of a kept mission, which makes a new session. But no claim says which control calls which of
those, or stops a handler from putting a whole other session in its place.

What's kept of a mission is its comet, burns, tick and plan. So a change to a comet or to the law of motion
would change the missions that are kept, or have them refused.

Spec functions, claims that spell out their own figures, and the tests' plain models repeat the code on
purpose. Don't merge them with it, or one slip would change both.

The page uses Stet's look, icons, dialog, shortcuts, data_table, zoomable and gestures. It leaves out a few
parts that might have fitted:

- The thrusters' keys don't use shortcuts, which doesn't hear a key being let go.
- The plan's list isn't tabs, whose arrow keys would take over from the thrusters, or sortable, since its
  order is that of time. It's one row of buttons, which leaves a phone more sky than a data_table would.
- The live sky isn't zoomable, since there a drag and the arrow keys steer the probe.
- The kept mission isn't a storage.slot, which is the same in every tab and can't be removed.
- A sample isn't announced by a toast, which would cover the controls. The advice line says it.
