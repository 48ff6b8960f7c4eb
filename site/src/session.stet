// A player's visit: the mission, its clock, the plan and the place that a retry goes back to. The
// page keeps one of these, so the claims here hold whichever control is used, and whenever.
import ./comets { Comet }
import ./flight { Burn, one_tick_later }
import ./mission { Mission }
import ./record { burns_of, flown }

pub type Phase = choosing | flying | ended

pub type Session {
  pub readonly phase: Phase,
  pub readonly mission: Mission,
  // The mission as it stood at the latest docking that didn't end it, or at the launch.
  pub readonly checkpoint: Mission,
  // While the clock is stopped, the thrusters only add to this, which is free until it's fired.
  pub readonly plan: Burn,
  pub readonly is_paused: Bool,
}
  // The tank can always pay for the plan, and there's only a plan while the clock is stopped.
  claim puffs(@plan) <= @mission.flight.fuel and (@is_paused or puffs(@plan) == 0)
  // Nothing is flown past its ending, and off the cockpit the clock is stopped with no plan.
  claim if @phase == :flying {
    @mission.flight.ending() is none
  } else {
    @is_paused and puffs(@plan) == 0
  }
  // A retry can be flown, and costs no fuel, time or sample, unless that sample ended the mission.
  claim @checkpoint.flight.ending() is none and @checkpoint.flight.comet == @mission.flight.comet
  claim @checkpoint.flight.fuel >= @mission.flight.fuel
  claim @checkpoint.flight.tick <= @mission.flight.tick
  claim @checkpoint.flight.samples.size == @mission.flight.samples.size
    or (@checkpoint.flight.samples.size == @mission.flight.samples.size - 1
      and @mission.flight.ending() is not none)
  // The comet, the burns and the tick settle all the rest, however the clock was stopped or paced.
  claim identical(
    (@mission, @checkpoint),
    flown(@mission.flight.comet, burns_of(@mission), @mission.flight.tick),
  )
  claim identical(
    (@checkpoint, @checkpoint),
    flown(@checkpoint.flight.comet, burns_of(@checkpoint), @checkpoint.flight.tick),
  )
  // Only firing lowers the fuel. A launch begins another mission, with a full tank.
  claim every method except [nudge, resume, launch] {
    @mission.flight.fuel >= old @mission.flight.fuel
  }
  // A mission changes only by a burn, a tick, a retry or a launch.
  claim every method except [nudge, resume, tick, retry_hop, launch] {
    identical(@mission, old @mission)
  }
  // One that has ended stays ended and just as it is, until a retry or a launch.
  claim every method except [retry_hop, launch] {
    if old @phase != :flying { @phase != :flying and identical(@mission, old @mission) }
  }
  // The checkpoint moves at each docking that doesn't end the mission, and at no other time.
  claim every method except [launch] {
    has_docked = @mission.flight.samples.size > old @mission.flight.samples.size
    goes_on = @mission.flight.ending() is none
    identical(@checkpoint, if has_docked and goes_on { @mission } else { old @checkpoint })
  }

spec fn puffs(burn: Burn) -> Int { burn.ahead.abs() + burn.up.abs() }

pub fn Session.new() -> Session {
  claim result.phase == :choosing

  mission = Mission(:seed_pearls)
  Session { phase: :choosing, checkpoint: mission, mission, plan: Burn {}, is_paused: true }
}

pub fn Session.launch(edit self, comet: Comet) {
  claim identical(@mission, Mission(comet)) and identical(@checkpoint, @mission)
  claim @phase == :flying and @is_paused and @plan == Burn {}

  @checkpoint = Mission(comet)
  @mission = @checkpoint
  (@phase, @plan, @is_paused) = (:flying, Burn {}, true)
}

pub fn Session.retry_hop(edit self) {
  claim identical(@mission, old @checkpoint)
  claim @phase == :flying and @is_paused and @plan == Burn {}

  @mission = @checkpoint
  (@phase, @plan, @is_paused) = (:flying, Burn {}, true)
}

pub fn Session.end_mission(edit self) {
  claim @phase == :ended

  (@phase, @plan, @is_paused) = (:ended, Burn {}, true)
}

pub fn Session.choose_comet(edit self) {
  claim @phase == :choosing

  (@phase, @plan, @is_paused) = (:choosing, Burn {}, true)
}

// Fires a burn at once if the clock is running, or else plans it. Returns whether it fired.
pub fn Session.nudge(edit self, burn: Burn) -> Bool {
  claim result == (not old @is_paused and 0 < puffs(burn) <= old @mission.flight.fuel)
  claim if result {
    identical(@mission.flight, (old @mission.flight).after(burn))
  } else {
    identical(@mission, old @mission)
  }

  claim @phase == old @phase and @is_paused == old @is_paused

  // A burn that's planned is added once, just as it's given.
  spec ahead = old @plan.ahead + burn.ahead
  spec up = old @plan.up + burn.up
  claim if @is_paused and @phase == :flying and ahead.abs() + up.abs() <= @mission.flight.fuel {
    @plan.ahead == ahead and @plan.up == up
  } else {
    @plan == old @plan
  }

  if not @is_paused { return @mission.fire(burn) }
  @add_to_plan(burn)
  false
}

// Stops the clock, and adds to the plan if the tank could pay for all of it.
pub fn Session.add_to_plan(edit self, burn: Burn) {
  spec ahead = old @plan.ahead + burn.ahead
  spec up = old @plan.up + burn.up
  claim if @phase == :flying and ahead.abs() + up.abs() <= @mission.flight.fuel {
    @plan.ahead == ahead and @plan.up == up
  } else {
    @plan == old @plan
  }

  claim @phase == old @phase and @is_paused

  @is_paused = true
  larger = @plan.plus(burn)
  if @phase == :flying and larger.cost() <= @mission.flight.fuel { @plan = larger }
}

pub fn Session.clear_plan(edit self) {
  claim identical(self, Session { ..old self, plan: Burn {} })

  @plan = Burn {}
}

pub fn Session.pause(edit self) {
  claim identical(self, Session { ..old self, is_paused: true })

  @is_paused = true
}

// Fires the plan and starts the clock. Returns whether there was anything to fire.
pub fn Session.resume(edit self) -> Bool {
  claim result == (puffs(old @plan) > 0)
  claim identical(@mission.flight, (old @mission.flight).after(old @plan))
  claim @phase == old @phase and @is_paused == (@phase != :flying) and @plan == Burn {}

  if @phase != :flying { return false }
  has_fired = @mission.fire(@plan)
  (@plan, @is_paused) = (Burn {}, false)
  has_fired
}

// Passes one tick if the clock is running, and stops it if that ends the hop. Returns whether the
// probe docked.
pub fn Session.tick(edit self) -> Bool {
  claim result == (@mission.flight.samples.size > old @mission.flight.samples.size)
  claim if old @is_paused {
    identical(self, old self)
  } else {
    has_ended = @mission.flight.ending() is not none
    identical(@mission.flight, one_tick_later(old @mission.flight))
      and @phase == (if has_ended { :ended } else { :flying })
      and @is_paused == (has_ended or result)
  }

  if @is_paused { return false }
  samples = @mission.flight.samples.size
  @mission.coast()
  has_docked = @mission.flight.samples.size > samples

  if @mission.flight.ending() is not none {
    (@phase, @is_paused) = (:ended, true)
  } else if has_docked {
    @checkpoint = @mission
    @is_paused = true
  }

  has_docked
}
