// A player's visit: the mission, its clock, the plan and the place that a retry goes back to. The
// page keeps one of these, so the claims here hold whichever control is used, and whenever.
import ./comets { Comet }
import ./flight { Burn, Flight, TimedBurn, one_tick_later, puffs_in }
import ./forecast { followed }
import ./mission { Mission, burns_of, flown }
import ./plan { Plan, after_due, blank, coming_back, handed_back, is_in_order, with_due_fired }

pub type Phase = choosing | flying | ended

pub type Session {
  pub readonly phase: Phase,
  pub readonly mission: Mission,
  // The mission as it stood at the latest docking that didn't end it, or at the launch.
  pub readonly checkpoint: Mission,
  // While the clock is stopped, the thrusters only change this. A burn is free until it's fired.
  pub readonly plan: Plan,
  pub readonly is_paused: Bool,
}
  // The tank can always pay for the plan.
  claim @plan.burns.sum(puffs_in) <= @mission.flight.fuel
  // The burns are in time order, from now to three orbits ahead.
  claim every timed in @plan.burns { 0 <= timed.tick - @mission.flight.tick <= 3 * 1440 }
  claim is_in_order(@plan.burns)
  // While the clock runs, no burn is overdue or empty.
  claim @is_paused
    or every timed in @plan.burns { timed.tick > @mission.flight.tick and puffs_in(timed) > 0 }
  // One burn is selected, just when the clock is stopped in the cockpit.
  claim (@plan.selected is not none) == (@is_paused and @phase == :flying)
  claim if @plan.selected is some(at) { 0 <= at < @plan.burns.size }
  // Nothing is flown past its ending, and off the cockpit the clock is stopped with no plan.
  claim if @phase == :flying {
    @mission.flight.ending() is none
  } else {
    @is_paused and @plan.burns.is_empty()
  }
  // A retry can be flown, and costs no fuel, time or sample, unless that sample ended the mission.
  claim @checkpoint.flight.ending() is none and @checkpoint.flight.comet == @mission.flight.comet
  claim @checkpoint.flight.fuel >= @mission.flight.fuel
  claim @checkpoint.flight.tick <= @mission.flight.tick
  claim @checkpoint.flight.samples.size == @mission.flight.samples.size
    or (@checkpoint.flight.samples.size == @mission.flight.samples.size - 1
      and @mission.flight.ending() is not none)
  // The checkpoint has the burns of the earlier hops, and all that come after them are this hop's.
  claim @checkpoint.firings.size <= @mission.firings.size
    and burns_of(@mission)[..@checkpoint.firings.size] == burns_of(@checkpoint)
  claim every i, timed in burns_of(@mission) {
    (i < @checkpoint.firings.size) == (timed.tick < @checkpoint.flight.tick)
  }
  // The comet, the burns and the tick settle all the rest, however the clock was stopped or paced.
  claim identical(
    (@mission, @checkpoint),
    flown(@mission.flight.comet, burns_of(@mission), @mission.flight.tick),
  )
  claim identical(
    (@checkpoint, @checkpoint),
    flown(@checkpoint.flight.comet, burns_of(@checkpoint), @checkpoint.flight.tick),
  )
  // Only firing lowers the fuel. A launch begins another mission, with a full tank.
  claim every method except [nudge, resume, tick, launch] {
    @mission.flight.fuel >= old @mission.flight.fuel
  }
  // A mission changes only by a burn, a tick, a retry or a launch.
  claim every method except [nudge, resume, tick, retry_hop, launch] {
    identical(@mission, old @mission)
  }
  // One that has ended stays ended and just as it is, until a retry or a launch.
  claim every method except [retry_hop, launch] {
    if old @phase != :flying { @phase != :flying and identical(@mission, old @mission) }
  }
  // The checkpoint moves at each docking that doesn't end the mission, and at no other time.
  claim every method except [launch] {
    has_docked = @mission.flight.samples.size > old @mission.flight.samples.size
    goes_on = @mission.flight.ending() is none
    identical(@checkpoint, if has_docked and goes_on { @mission } else { old @checkpoint })
  }

spec fn puffs(burn: Burn) -> Int { burn.ahead.abs() + burn.up.abs() }

spec fn is_blank(plan: Plan, now: Int) -> Bool {
  plan.burns == [TimedBurn { tick: now, ahead: 0, up: 0 }]
}

pub fn Session.new() -> Session {
  claim result.phase == :choosing

  mission = Mission(:seed_pearls)
  Session { phase: :choosing, checkpoint: mission, mission, plan: Plan {}, is_paused: true }
}

pub fn Session.launch(edit self, comet: Comet) {
  claim identical(@mission, Mission(comet)) and identical(@checkpoint, @mission)
  claim @phase == :flying and @is_paused and is_blank(@plan, 0)

  @checkpoint = Mission(comet)
  @mission = @checkpoint
  (@phase, @plan, @is_paused) = (:flying, blank(0), true)
}

// Goes back to the checkpoint, with a plan of the burns fired since then and those still planned.
pub fn Session.retry_hop(edit self) {
  claim identical(@mission, old @checkpoint)
  claim @phase == :flying and @is_paused and @plan.selected == 0

  spec back = coming_back(burns_of(old @mission) + old @plan.burns, old @checkpoint.flight.tick)
  claim if back.is_empty() { is_blank(@plan, @mission.flight.tick) } else { @plan.burns == back }

  burns = burns_of(@mission)[@checkpoint.firings.size..] + @plan.burns

  // The claim picks this hop's burns by their ticks, and the code by their places on record.
  prove burns_of(@mission) == burns_of(@checkpoint) + burns_of(@mission)[@checkpoint.firings.size..]
  prove is_in_order(burns)
  prove coming_back(burns_of(@checkpoint), @checkpoint.flight.tick).is_empty()
  prove burns_of(@mission) + @plan.burns == burns_of(@checkpoint) + burns

  @mission = @checkpoint
  (@phase, @plan, @is_paused) = (:flying, handed_back(burns, @mission.flight.tick), true)
}

pub fn Session.end_mission(edit self) {
  claim @phase == :ended

  (@phase, @plan, @is_paused) = (:ended, Plan {}, true)
}

pub fn Session.choose_comet(edit self) {
  claim @phase == :choosing

  (@phase, @plan, @is_paused) = (:choosing, Plan {}, true)
}

// The flight as it will be once the burns for now are fired.
pub fn Session.planned_flight(self) -> Flight { after_due(@mission.flight, @plan.burns) }

pub fn Session.waiting(self) -> List<TimedBurn> { @plan.waiting(@mission.flight.tick) }

// Fires a burn at once if the clock is running, or else plans it. Returns whether it fired.
pub fn Session.nudge(edit self, burn: Burn) -> Bool {
  spec set_aside = old @plan.burns.sum(puffs_in)
  claim result == (not old @is_paused and 0 < puffs(burn) <= old @mission.flight.fuel - set_aside)
  claim if result {
    identical(@mission.flight, (old @mission.flight).after(burn))
  } else {
    identical(@mission, old @mission)
  }

  claim @phase == old @phase and @is_paused == old @is_paused

  // A burn that's planned is added once, just as it's given. One that's fired leaves the plan
  // alone.
  claim @plan == with_puffs(old @plan, burn, old @mission.flight.fuel)

  if @is_paused {
    @add_to_plan(burn)
    return false
  }

  burn.cost() <= @mission.flight.fuel - plan.cost(@plan.burns) and @mission.fire(burn)
}

// Stops the clock, and adds to the selected burn if the tank could pay for the whole plan.
pub fn Session.add_to_plan(edit self, burn: Burn) {
  claim @plan == with_puffs(stopped(old self).plan, burn, @mission.flight.fuel)
  claim @phase == old @phase and @is_paused

  @pause()
  @plan.add_puffs(burn, @mission.flight.fuel)
}

// The plan with these puffs in its selected burn, or as it was if the tank couldn't pay for it
// then.
spec fn with_puffs(plan: Plan, burn: Burn, fuel: Int) -> Plan {
  at = plan.selected else return plan
  chosen = plan.burns.get(at) else return plan
  (ahead, up) = (chosen.ahead + burn.ahead, chosen.up + burn.up)
  others = plan.burns.sum(puffs_in) - puffs_in(chosen)
  if others + ahead.abs() + up.abs() > fuel { return plan }
  Plan {
    ..plan,
    burns: plan.burns[..at] + [TimedBurn { ..chosen, ahead, up }] + plan.burns[at + 1..],
  }
}

pub fn Session.shift_burn(edit self, ticks: Int) {
  spec now = old @mission.flight.tick
  claim others(@plan) == others(old @plan)
  claim if old @plan.selected_burn() is some(before) {
    @plan.selected_burn() is some(after)
      and after.burn() == before.burn()
      and after.tick == min(max(before.tick + ticks, now), now + 3 * 1440)
  }

  @plan.shift(ticks, @mission.flight.tick)
}

pub fn Session.remove_burn(edit self) {
  spec empty = TimedBurn { tick: old @mission.flight.tick, ahead: 0, up: 0 }
  claim @plan.burns == others(old @plan) or @plan.burns == [empty] + others(old @plan)
  claim if @plan.selected_burn() is some(chosen) { chosen.tick == @mission.flight.tick }

  @plan.remove_burn(@mission.flight.tick)
}

// Every burn but the selected one.
spec fn others(plan: Plan) -> [TimedBurn] {
  if plan.selected is some(at) and 0 <= at < plan.burns.size {
    plan.burns[..at] + plan.burns[at + 1..]
  } else {
    plan.burns
  }
}

// Stops the clock, and adds an empty burn. `pass` is the tick of the marked pass.
pub fn Session.add_burn(edit self, pass: Int?) {
  claim others(@plan) == stopped(old self).plan.burns
  claim if @phase == :flying { @plan.selected_burn()?.burn() == Burn {} }

  @pause()
  if @phase == :flying { @plan.add_burn(pass, @mission.flight.tick) }
}

// Stops the clock, and selects the burn that's at this place in the plan.
pub fn Session.select_burn(edit self, at: Int) {
  claim @plan.burns == stopped(old self).plan.burns
  claim if old @plan.burns.get(at) is some(clicked) { @plan.selected_burn() == clicked }

  listed = @plan.burns.size
  @pause()

  // Stopping the clock may have put a burn for now in front of it.
  if 0 <= at < listed { @plan.selected = at + @plan.burns.size - listed }
}

// Stops the clock and takes up a plan that was kept, unless that one breaks a rule.
pub fn Session.restore_plan(edit self, kept: Plan) {
  claim @plan == kept or @plan == stopped(old self).plan

  @pause()
  if @phase == :flying and kept.suits(@mission.flight) { @plan = kept }
}

// A clock that's running runs on.
pub fn Session.clear_plan(edit self) {
  claim identical(self, Session { ..old self, plan: @plan })
  claim @plan.burns.is_empty() or is_blank(@plan, @mission.flight.tick)

  @plan = if @plan.selected is none { Plan {} } else { blank(@mission.flight.tick) }
}

// A clock that's stopped already keeps its selection.
pub fn Session.pause(edit self) {
  claim identical(self, Session { ..old self, is_paused: true, plan: @plan })
  claim if old @is_paused {
    @plan == old @plan
  } else {
    empty = TimedBurn { tick: @mission.flight.tick, ahead: 0, up: 0 }
    @plan.burns == [empty] + old @plan.burns and @plan.selected == 0
  }

  if @is_paused { return }
  @is_paused = true
  @plan.select_now(@mission.flight.tick)
}

// Fires the burns for now, drops the empty ones and starts the clock. Returns whether any fired.
pub fn Session.resume(edit self) -> Bool {
  claim result == (@mission.flight.fuel < old @mission.flight.fuel)
  claim identical(@mission.flight, with_due_fired(old @mission.flight, old @plan.burns))
  claim @plan.burns == (old self).waiting()
  claim result or identical(@mission, old @mission)
  claim burns_of(@mission) == burns_of(old @mission) + due(old @plan.burns, @mission.flight.tick)
  claim @phase == old @phase and @is_paused == (@phase != :flying)

  if @phase != :flying { return false }
  fuel = @mission.flight.fuel
  fire_due(edit @mission, edit @plan)
  @is_paused = false
  @mission.flight.fuel < fuel
}

// Passes one tick if the clock is running. If that ends the hop, it stops the clock and drops the
// plan, and otherwise it fires the burns that have come due. Returns whether the probe docked.
pub fn Session.tick(edit self) -> Bool {
  claim result == (@mission.flight.samples.size > old @mission.flight.samples.size)
  claim if old @is_paused {
    identical(self, old self)
  } else {
    has_ended = @mission.flight.ending() is not none
    identical(@mission.flight, followed(old @mission.flight, old @plan.burns, 1))
      and @phase == (if has_ended { :ended } else { :flying })
      and @is_paused == (has_ended or result)
  }

  // The fuel goes on just the burns that were set for this tick, and on none if it ends the hop.
  spec coming = due(old @plan.burns, old @mission.flight.tick + 1)
  claim if @is_paused {
    burns_of(@mission) == burns_of(old @mission)
      and @mission.flight.fuel == old @mission.flight.fuel
  } else {
    burns_of(@mission) == burns_of(old @mission) + coming
      and @mission.flight.fuel == old @mission.flight.fuel - coming.sum(puffs_in)
  }

  claim if result and @phase == :flying { is_blank(@plan, @mission.flight.tick) }
  claim if not @is_paused { @plan.burns == (old @plan).waiting(@mission.flight.tick) }

  if @is_paused { return false }
  samples = @mission.flight.samples.size
  @mission.coast()
  has_docked = @mission.flight.samples.size > samples

  if @mission.flight.ending() is not none {
    (@phase, @plan, @is_paused) = (:ended, Plan {}, true)
  } else if has_docked {
    @checkpoint = @mission
    (@plan, @is_paused) = (blank(@mission.flight.tick), true)
  } else {
    fire_due(edit @mission, edit @plan)
  }

  has_docked
}

// Fires each burn that's set for this tick, and leaves in the plan just those that wait.
fn fire_due(edit mission: Mission, edit plan: Plan) {
  spec tick = old mission.flight.tick
  proved require plan.burns.sum(puffs_in) <= mission.flight.fuel
  claim identical(mission.flight, with_due_fired(old mission.flight, old plan.burns))
  claim plan.burns == (old plan).waiting(tick) and plan.selected is none
  claim plan.burns.sum(puffs_in) <= mission.flight.fuel
  claim burns_of(mission) == burns_of(old mission) + due(old plan.burns, tick)
  claim mission.flight.fuel == old mission.flight.fuel - due(old plan.burns, tick).sum(puffs_in)
  claim is_flown_on(old mission, mission)
  claim if due(old plan.burns, tick).is_empty() { identical(mission, old mission) }

  now = mission.flight.tick
  for i, timed in plan.burns {
    invariant mission.flight.fuel
      == old mission.flight.fuel - due(plan.burns[..i], now).sum(puffs_in)

    // The tank can pay for this burn, since it could pay for them all.
    prove due(plan.burns[..i], now).sum(puffs_in) + puffs_in(timed) <= plan.burns.sum(puffs_in) by {
      prove due(plan.burns[..i], now).sum(puffs_in) <= plan.burns[..i].sum(puffs_in)
    }

    spec before = mission
    if timed.tick == now { _ = mission.fire(timed.burn()) }
    prove burns_of(mission)
      == burns_of(before) + (if timed.tick == now and puffs_in(timed) > 0 { [timed] } else { [] })
  }

  plan = Plan { burns: plan.waiting(now) }
}

// The burns that fire at this tick.
pub spec fn due(burns: [TimedBurn], tick: Int) -> [TimedBurn] {
  burns.filter(timed => timed.tick == tick and puffs_in(timed) > 0)
}

// If a replay of its burns gives the first mission, it gives the second, with the same checkpoint.
spec fn is_flown_on(before: Mission, after: Mission) -> Bool {
  (replayed, checkpoint) = flown(before.flight.comet, burns_of(before), before.flight.tick)
  if identical(replayed, before) {
    identical((after, checkpoint), flown(after.flight.comet, burns_of(after), after.flight.tick))
  } else {
    true
  }
}

// These four are for claims, which can't call a method that edits.
pub fn stopped(take session: Session) -> Session {
  session.pause()
  session
}

pub fn started(take session: Session) -> Session {
  _ = session.resume()
  session
}

pub fn retried(take session: Session) -> Session {
  session.retry_hop()
  session
}

pub fn ticked(take session: Session) -> Session {
  _ = session.tick()
  session
}
