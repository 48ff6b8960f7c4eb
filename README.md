# Visiting the String of Pearls

A comet has broken into a line of pieces that circle a giant planet. Dock a probe with each of them,
in an orbit where speeding up makes you fall behind. There are three comets, and each mission ends
with a fuel score and a drawing of your route, which you can save.

It's a web page of HTML and SVG, written in Stet. Stet's pages are experimental, and this one has
only been tried in Chromium.

    stet run --watch    # serves it at http://127.0.0.1:8080 (needs Node 22.15 or later)
    stet test           # some of the tests need Chromium
    stet prove

## How to play

You watch from the middle fragment. Ahead is to the right, and the planet is below. The whole cockpit is in
view, with no scrolling, on a screen of at least 320×553 upright, or 640×360 on its side. Only a long plan
scrolls, sideways within its own row.

- **The arrow keys,** W, A, S and D, or the buttons fire a puff of 1 cm/s. Hold one to repeat it.
- **The dots** show where you'll go in the next three orbits. Steer them into a ring, and
  brake there if you're too fast. The clock slows for a fast arrival.
- **Space** stops and starts the clock. While it's stopped, puffs go into a plan, which is free until
  you fire it. Dragging across the sky plans too. The clock also stops at each docking.
- **, and .** move the selected burn earlier and later, and **N** adds another.
- **R** retries the hop, and gives you its burns back as the plan.
- **F** runs faster, **Z** gives a close-up, and **?** opens the help.

Those are the letters that the keys type, on any keyboard. A key with some other letter fires a
thruster if it's where an American keyboard has W, A, S or D. A held key or button is let go when the
clock stops or starts, the help opens, Command is pressed or you leave the window. So is a button that
the finger or the mouse slides off, and sliding back or onto anything else presses nothing.

While the advice says "Brake now", every tick takes 150 ms, six times as long as usual, whether or not
Fast is on. A path that barely grazes a ring may still be out again before you've tapped enough. You
can always stop the clock in the ring, and plan the whole brake. If a puff by hand in one ring happens to
aim the dots at a docking with another fragment, the advice says so, and still says "Brake now" for the
next 20 ticks. With the clock stopped, it does the same while the selected burn is for now and has a
puff. Either way there has to be fuel for another, and you can still take that other docking.

The gauges and their small picture show the fragment of the marked pass, except that whenever the advice
says "Brake now", they show the one whose ring you're in.

To dock, be within 300 m of a fragment, at no more than 5 cm/s relative to it. Exactly at a limit is
enough. So that rounding can't spoil that, each limit has a leeway of half a millionth: 0.0000005 m
and 0.0000005 cm/s. A reading that's over by more never shows as less than 301 m or 5.1 cm/s.
Only a tick docks, and a tick is ten seconds of flight. So a burn that brings you just within a limit
isn't enough if you're over it again by the next tick, even though both gauges showed check marks.

A docked probe is reeled in, and rides on its fragment until its next puff. A mission ends when you
have every sample, when the battery runs out, when the probe is more than 30 km from the middle
fragment, or when you end it. If it ends by itself, the buttons under the score wait a second, so
that a late tap on a thruster can't press one.

The score is the fuel that's left, times the share of the samples that you took, rounded down. A
complete mission wins gold within the comet's par, silver within twice that, and otherwise bronze. A
retry goes back to the latest docking that didn't end the mission, or to the launch, with the fuel and
time that you had then, at no cost. So it doesn't undo a docking that the mission went on from.

### The plan

A plan is a list of burns, each with its own tick. They're listed in time order, with their total, and
marked on the dots. The dots follow every burn, and stop at a docking or the mission's end. The marked
pass and the advice judge that whole path. A burn that the dots don't reach is listed as "won't fire".

- While the clock is stopped, one burn is selected, and the thrusters and drags change that one.
  Click a listed burn to select it. Stopping the clock selects a burn for now, and adds an empty one if
  there's none.
- **Earlier** and **Later** move the selected burn by 72 ticks, between now and three orbits ahead, and
  repeat when held. Burns may pass one another. Those at the same tick each fire, and cost their own puffs.
- **Add burn** puts an empty burn at the marked pass, if that's after every burn. Otherwise, or if no
  pass is marked, it goes 72 ticks after the last, within the three orbits.
- **Remove** drops the selected burn, and **Clear** drops them all. Either leaves a burn for now selected.
- Starting the clock fires what's set for now, and drops empty burns. Each later burn fires by itself
  as its tick comes, and only then does its fuel go. The clock runs on.
- While the clock runs, a puff by hand fires at once, and leaves the waiting burns at their ticks. Add
  burn, or a click on a listed burn, stops the clock, as a drag does. Clear drops the waiting burns and
  leaves it running. Earlier, Later and Remove do nothing then, since no burn is selected.
- A puff, planned or fired, is refused if the tank couldn't then pay for the whole plan. That includes
  any burn that won't fire.
- A docking drops every waiting burn at no cost, even one that's set for that very tick. So do a launch
  and the mission's end.

### What a retry gives back

R, "Retry hop" and "Retry last hop" stop the clock, and make a plan of the burns that you've fired since
the place that they go back to, and any that are still in the plan. It's an ordinary plan, which costs
nothing until it fires.

- Each burn has the tick and the puffs that it had, and those at the same tick keep their order. Each
  puff by hand is a burn of its own.
- Empty burns don't come back, nor do those of earlier hops, nor waiting ones that a docking or the
  mission's end had dropped. Nor does one that's more than three orbits after that place, since a plan
  only goes as far as the dots do.
- The first burn is selected, even if it's for later. If none comes back, an empty burn for now is.
- A second retry straight after the first changes nothing, and a reload during the hop makes no difference.

## What the browser keeps

**Your best scores.** They outlast a crash as a mission does, and come back a moment after the page opens.

- Those that earlier pages saved still count, and each comet shows the better of the two.
- One that can't be saved gets a warning, and is tried again when the next mission ends.
- Any saved best within the tank is believed. One whose count of puffs is negative, or more than the tank
  holds, is ignored until a complete mission replaces it.

**One mission that's under way.** The page opens straight on it, as it was when the page was reloaded
or closed, with the same place for a retry and the whole plan. The clock is stopped, and Fast is off. If
the clock was stopped already, the same burn is still selected.

- It's kept at each launch, burn, docking, retry, stop of the clock and change to the plan, so a crash
  loses only the coasting since then. Leaving, hiding or closing the page stops the clock. After a crash,
  an earlier state may show for a moment before the latest comes back.
- A launch replaces it. One that has ended isn't kept, until "Retry last hop" puts it under way again.
- Each tab plays its own mission, and the next page to open gets what was kept last. Ending a mission
  in one tab doesn't erase what another has kept since. Nor does closing or reloading a tab whose
  mission and plan haven't changed, so reloading that tab gives it the other's mission.
- One that can't be read, that couldn't have been flown, or whose plan breaks the rules above, is ignored
  whole, and the page opens on the choice of comets.
- If the browser won't store it, the game goes on without a warning.

What's kept is the comet, the burns, the tick and the plan, and the page flies those burns again as it
opens. So a change to a comet or to the law of motion would change the missions that are kept, or have
them refused.

## The rules that it keeps

### Proved

- **The forecast is the real motion.** Each point of its path is exactly where the probe will be at
  that tick if its engines stay off, apart from the plan's burns. It looks three orbits ahead, and stops
  at a docking or the mission's end. It says "will dock" just when the probe takes a sample along that
  path, and then its fragment, time and figures are those of that very docking. Any other pass that it
  marks is a moment that the probe really has, and is over a limit.
- **A plan that's left alone is flown as it was forecast.** The probe is on that path at every tick, docks
  just when and as it said, and fires just the burns that it reached, once each and at their own ticks.
  Starting the clock doesn't change the forecast. Stopping it and starting it again changes neither the
  mission nor the plan, with or without a reload in between.
- **The plan keeps its rules.** Its burns are in time order, from now to three orbits ahead, and the tank
  can always pay for them all. A puff is refused just when it couldn't. One burn is selected just when the
  clock is stopped, and a puff, a move or Remove changes no other. A new burn is empty, and a puff by
  hand leaves the plan alone. A docking, a launch and the mission's end leave no burn waiting.
- **The advice promises a docking** just when the forecast does, and with the same fragment. If it offers
  a tap to dock now, that tap, made at once, takes a sample at the next tick.
- **The advice never says "Brake now", or offers a tap to dock, if the plan leaves no fuel for it.** It
  only says to hold on if the forecast has a slower moment in the ring, and only calls that free if no
  waiting burn fires first. It only says "Retry the hop, or end the mission" if the probe isn't docked,
  and would coast to the mission's end with no more samples.
- **A planned brake doesn't give up its fragment unannounced.** With the clock stopped in the ring of an
  unsampled fragment, the advice warns if the dots dock with one whose ring you aren't in, the selected
  burn is for now and has a puff, and there's fuel for another. A stopped clock only gives that warning
  in such a ring, with such a burn and that fuel, and of a docking with another fragment.
- **Whenever the advice says "Brake now", the gauges are given** the real probe and an unsampled fragment
  whose ring it's in.
- **Whenever the advice says "Brake now", a tick is given 150 ms,** with Fast on or off. It's only tested
  that the advice says so when you need to brake, that it names the right thruster, and that the page's
  clock really waits that long.
- **A sample takes both a small distance and a small speed.** One is awarded at a tick exactly when
  the probe is within 300 m of a fragment that it hasn't sampled, at no more than 5 cm/s relative to it.
  Those are the figures as the game works them out, with the leeway above. The probe then rides on
  that fragment until its next puff.
- **Each fragment gives one sample** at most, and a complete mission has one from every fragment.
- **A puff adds 1 cm/s, the way that its thruster is named,** and doesn't move the probe. For a probe
  that's slower than 1 km/s, rounding changes a burn by no more than a billionth of a cm/s on each axis.
  Short of a retry or a launch, only puffs and the passing of time move or steer the probe.
- **Only firing lowers the fuel,** so coasting and planning are free. A burn costs its puffs, the tank
  never goes below empty, and the fuel that's gone equals the burns on record. A tick spends fuel on just
  the burns that were set for it, and on none if it brings a docking or the mission's end. The log gives
  each docking the fuel and time used since the one before, adds up, and ends where the probe is.
- **The route is where the probe was.** It begins at the launch, is in order, has every docking and
  at least every eighth tick, and is only ever added to, with the probe's place at that moment. Each
  burn is recorded where and when it was fired.
- **A mission ends** at the tick when it has every sample, or the battery runs out, or the probe is
  beyond 30 km. An ended mission stays just as it is until you retry or launch another.
- **A retry restores** the whole mission, route and all, as it was at the latest docking that didn't
  end it, or else at the launch.
- **A retry gives back the hop's burns, as far as three orbits into the hop.** Those that you fired come
  first, and then those still in the plan, once each and in order, with their ticks and puffs. Later
  burns and empty ones are left out. The clock is stopped, and the first burn is selected.
- **Waiting doesn't change a retry.** You get the same burns back after stopping or starting the clock,
  reloading or letting the plan fly on, so long as the hop hasn't ended. A second retry changes nothing.
- **The comet, the burns and the tick settle the whole mission,** and the place that a retry goes back
  to. So the pace can't change a flight, and a burn does the same whether it's planned or fired by hand.
- **A mission that opens after a reload is exactly the one that was kept,** with its route, its plan and
  its place for a retry, and with the clock stopped. The page flies the kept burns again, checks each time
  that they give what was kept, and refuses the mission if they don't. So every rule here holds of it,
  whatever was in storage.
- **The score and the medals** are as given above, so there's no score without a sample, and none is
  more than the fuel that's left. A mission counts as a new best just when it's complete and uses less
  fuel than that comet's saved best, if it has one, whether this page saved it or an earlier one. Entering
  a mission never makes a best worse. A best is always between no puffs and a full tank, whatever was saved.

### Where the proofs stop

- They're about the functions that work these things out. No claim says that the page hands those the
  right mission and plan, or what it then draws or prints.
- What they say of a reload holds only if the mission comes back. It's only tested that your latest
  mission and your best scores get saved, and that a good mission is never refused.
- They show that the forecast and the flight share one law of motion, but not that it's the right one.
  They take each comet's fragments, tank, battery and par as they're given.
- The page keeps its mission in one `Session`, which only the methods in session.stet can alter, so
  those rules cover every handler. The compiler also checks that the page fires only by way of `nudge`,
  `toggle_pause` and `step` in game.stet, passes time only by way of `step`, and from the clock's task
  fires only what a tick finds in the plan. The one exception is the replay of a kept mission, which
  makes a new session. But no claim says which control calls which of those, or stops game.stet from
  putting a whole other session in its place.
- They're about calls that return. It isn't proved that the page never panics: an index or a sum that
  the compiler can't show to be safe is checked at run time. None of the rules relies on such a check.

### Only tested

- The law of motion is right. It's the Clohessy-Wiltshire solution, which is for small distances on
  a circular orbit, and it's compared with a separate model of Newton's gravity.
- Rounding stays within the leeway. On each comet, up to a mission's last tick, an arrival that's
  exactly at a limit by the law of motion docks, and one that's over by more than a millionth doesn't.
  The readings and their check marks agree.
- Thrusting forward raises the orbit and falls behind, and the middle fragment stays put.
- Each comet can be finished in time for gold.
- Which pass the forecast marks if it won't dock, the rest of the advice and all of its words, and the
  pace of the clock at other times.
- Where Add burn puts a burn, and that Earlier and Later go by 72 ticks. A session is compared with a
  plain model of the plan's rules.
- A hop that's retried and then left alone is flown just as it was, if its burns were within three orbits.
- On three hops, a player docks who starts braking half a second late, and taps four times a second.
- When a mission is kept and forgotten, that its text reads back, that the page opens on spoiled or full
  storage, and that two tabs leave each other alone. That missions and bests are kept where they outlast
  a crash. The tests only imitate one.
- What each key means on other keyboards, and that Command lets go of a thruster. Those tests make
  their own events, and no Mac has been tried.
- That a finger or a mouse lets go of a button just as it leaves it. No real phone has been tried.
- Everything on the page: that the keys, buttons and drags call those rules, that the dots, marks, list,
  captions, letters, gauges, log and drawing show them, that scores are saved and read back, and that the
  cockpit fits the sizes above, with its caption in the sky. No test listens to the sound, or times the
  frames.

## The code

It's all in site/src, with each file's tests and styles beside it.

| | |
|-|-|
| The rules, with no vars or views | orbit, comets, flight, plan, forecast, mission, session, record, score, logbook, bests |
| Only a proof | left_alone, retry |
| Other plain functions | advice, pace, camera, thruster, tour, vector, words |
| State and input | game, keeping, controls, commands, aiming, viewport, sound |
| The screens | title, cockpit and debrief. The other files draw their parts |

It uses Stet's look, icons, dialog, shortcuts, data_table, zoomable and gestures. It leaves out a few
parts that might have fitted:

- The thrusters' keys don't use shortcuts, which doesn't hear a key being let go.
- The plan's list isn't tabs, whose arrow keys would take over from the thrusters, or sortable, since its
  order is that of time. It's one row of buttons, which leaves a phone more sky than a data_table would.
- The live sky isn't zoomable, since there a drag and the arrow keys steer the probe.
- The kept mission isn't a storage.slot, which is the same in every tab and can't be removed.
- A sample isn't announced by a toast, which would cover the controls. The advice line says it.
