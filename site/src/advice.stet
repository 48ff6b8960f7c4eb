// What mission control says, going by the forecast.
import ./comets { letter }
import ./flight { Approach, Burn, Flight, is_near_enough, one_tick_later }
import ./forecast { Forecast, followed, horizon }
import ./orbit
import ./plan { Plan, TimedBurn, after_due, puffs_in }
import ./thruster { Thruster }

// It's only worth waiting to brake if the probe will lose at least this much speed by itself, and
// isn't already leaving the ring from this far out.
const worthwhile_saving = 0.005
const last_call_distance = 180.0

// A probe that's nearly slow enough may drift out of the ring, and dock when it next comes round.
const long_wait: Int = orbit.ticks_per_orbit / 4

// A probe that loses this many meters in each orbit is plainly going the wrong way.
const noticeable_drift = 200.0

// While the clock is slowed for braking, this many ticks take three seconds.
const ticks_between_taps = 20

pub type Advice =
  | set_out(target: Int, is_ahead: Bool)
  | missing(target: Int)
  | receding(target: Int, is_ahead: Bool)
  | on_course(target: Int)
  | hold_on
  | hold_for_burn
  | too_fast(target: Int)
  | brake(Thruster)
  | brake_or_pass(thruster: Thruster, passing: Int, target: Int)
  | docking(target: Int)
  | docking_later(Thruster)
  | fuel_set_aside
  | adrift
  | stranded
  | marooned

// The thruster to tap, if this advice says "Brake now".
pub fn Advice.brake_with(self) -> Thruster? {
  if self is :brake(thruster) | :brake_or_pass(thruster, _, _) { thruster } else { none }
}

// What a tap would be if the player made one: a first puff for now, the next of several that are
// being fired or planned for now, or a change to a later burn that's selected.
pub type Tap = first | repeated | for_later

// `tapped_at` is the tick of the latest puff by hand.
pub fn next_tap(plan: Plan, now: Int, tapped_at: Int?) -> Tap {
  if plan.selected_burn() is some(selected) {
    if selected.tick > now { return :for_later }
    return if selected.burn() == Burn {} { :first } else { :repeated }
  }

  if tapped_at is some(tick) and now - tick <= ticks_between_taps { :repeated } else { :first }
}

// `flight` is the one that the forecast starts from.
pub fn advise(flight: Flight, forecast: Forecast, tap: Tap = :first) -> Advice? {
  // It promises a docking just when the forecast does, and names the forecast's fragment.
  claim (result is some(:docking(_) | :docking_later(_) | :brake_or_pass(_, _, _)))
    == (forecast.will_dock and forecast.pass is not none)
  claim if result is some(:docking(target) | :brake_or_pass(_, _, target)) {
    forecast.pass?.fragment == target
  }

  // It only calls for a tap on the way to a docking if that tap takes a sample at the next tick.
  claim if result is some(:docking_later(thruster)) {
    one_tick_later(flight.after(thruster.puff())).samples.size > flight.samples.size
  }

  // It never calls for a tap that would be refused, or that would only change a later burn.
  claim if result is some(:brake(_) | :brake_or_pass(_, _, _) | :docking_later(_)) {
    tap != :for_later and forecast.waiting.sum(timed => timed.burn().cost()) < flight.fuel
  }

  // It only puts off braking if the forecast has a slower moment in the ring.
  claim if result is some(:hold_on | :hold_for_burn) {
    forecast.pass is some(slowest)
      and slowest.is_near()
      and slowest.speed() < flight.approach(slowest.fragment).speed()
  }

  // And it only calls that free if no burn comes first.
  claim if result == :hold_on and forecast.pass is some(slowest) {
    every timed in forecast.waiting { timed.tick > slowest.tick }
  }

  pass = try forecast.pass
  now = flight.approach(pass.fragment)
  has_spare_fuel = flight.fuel > plan.cost(forecast.waiting)
  if forecast.will_dock {
    // Partway through a brake, the dots can happen to end on another fragment. "Hands off" or
    // "Press Space" would then cost the player the one that they're braking for.
    if tap == :repeated
        and has_spare_fuel
        and flight.nearest_unsampled() is some(here)
        and here.is_near()
        and here.fragment != pass.fragment {
      return :brake_or_pass(
        thruster: best_brake(here),
        passing: here.fragment,
        target: pass.fragment,
      )
    }

    brake = best_brake(now)
    can_hurry = now.is_near()
      and has_spare_fuel
      and tap != :for_later
      and pass.tick - now.tick > long_wait
      and one_tick_later(flight.after(brake.puff())).samples.size > flight.samples.size
      and leaves_ring(now, forecast)
    return if can_hurry { :docking_later(brake) } else { :docking(pass.fragment) }
  }

  if not has_spare_fuel { return advise_on_empty_tank(forecast) }
  planned = forecast.after_burns
  if planned.fuel_used() == 0 or planned.docked_at() is not none {
    return :set_out(target: pass.fragment, is_ahead: now.offset().x < 0.0)
  }

  if not pass.is_near() { return advise_on_miss(planned.approach(pass.fragment)) }
  if not now.is_near() { return :on_course(pass.fragment) }
  if pays_to_wait(now, pass) {
    return if forecast.waiting.any(timed => timed.tick <= pass.tick) {
      :hold_for_burn
    } else {
      :hold_on
    }
  }

  if tap == :for_later { :too_fast(pass.fragment) } else { :brake(best_brake(now)) }
}

// The player is only told to give up on a hop if going on would end the mission with no other
// sample, and if there's a burn for a retry to take back.
pub proof fn gives_up_only_on_a_lost_hop(flight: Flight, waiting: List<TimedBurn>, tap: Tap) {
  spec ahead = Forecast(flight, waiting: waiting)
  spec last = followed(flight, waiting, ahead.path.size - 1)
  spec is_stranded = advise(flight, ahead, tap: tap) == :stranded
  claim if is_stranded {
    last.ending() is not none and last.samples.size <= flight.samples.size
  }

  // With a burn waiting, it only says what the plan would do.
  claim if is_stranded and waiting.is_empty() { flight.docked_at() is none }
}

// A player who's planning a brake in a ring is never just told to fire, if that would dock
// somewhere else. `flight` is as it will be once the burns for now are fired.
pub proof fn warns_before_a_plan_gives_up_a_ring(flight: Flight, plan: Plan, tapped_at: Int?) {
  require plan.selected is some(at) and 0 <= at < plan.burns.size
  require every timed in plan.burns { timed.tick >= flight.tick }

  spec waiting = plan.waiting(flight.tick)
  spec ahead = Forecast(flight, waiting: waiting)
  spec tap = next_tap(plan, flight.tick, tapped_at)
  spec can_brake_on = plan.selected_burn() is some(selected)
    and selected.tick == flight.tick
    and puffs_in(selected) > 0
    and waiting.sum(puffs_in) < flight.fuel
  spec docks_elsewhere = ahead.will_dock
    and ahead.pass is some(docking)
    and not flight.approach(docking.fragment).is_near()
  spec is_in_a_ring = any i in 0..flight.fragments.size { is_in_reach(flight, i) }
  claim if advise(flight, ahead, tap: tap) returns given {
    if is_in_a_ring and can_brake_on and docks_elsewhere { given is some(:brake_or_pass(_, _, _)) }
  }

  // With the clock stopped, that's the only time for the warning.
  claim if advise(flight, ahead, tap: tap) is some(:brake_or_pass(_, passing, target)) {
    can_brake_on and is_in_reach(flight, passing) and passing != target
  }
}

// What the gauges show. `flight` is the real one, with none of its plan fired.
pub fn gauged(flight: Flight, forecast: Forecast, advice: Advice?) -> Approach? {
  if advice is some(:brake_or_pass(_, passing, _)) { return flight.approach(passing) }
  flight.approach((try forecast.pass).fragment)
}

// While the player is told to brake, the gauges show the real probe and the fragment whose ring
// it's in.
pub proof fn gauges_follow_a_brake(flight: Flight, plan: Plan, tap: Tap) {
  spec planned = after_due(flight, plan.burns)
  spec ahead = Forecast(planned, waiting: plan.waiting(flight.tick))
  spec said = advise(planned, ahead, tap: tap)
  claim if said is some(:brake(_) | :brake_or_pass(_, _, _)) {
    gauged(flight, ahead, said) is some(shown)
      and is_in_reach(flight, shown.fragment)
      and identical(shown, flight.approach(shown.fragment))
  }
}

// Whether the probe is in the ring of this fragment, and hasn't sampled it.
spec fn is_in_reach(flight: Flight, fragment: Int) -> Bool {
  flight.approach(fragment).is_near() and not flight.has_sampled(fragment)
}

// Whether the probe is ever outside this fragment's ring, from now until the forecast ends.
fn leaves_ring(now: Approach, forecast: Forecast) -> Bool {
  var rock = now.rock
  for position in forecast.path {
    if not is_near_enough((position - rock.position).length()) { return true }
    rock = rock.drifted()
  }

  false
}

// A forecast that runs its full length says nothing of what comes after, and a slow hop may yet
// dock.
fn advise_on_empty_tank(forecast: Forecast) -> Advice {
  if forecast.after_burns.fuel > 0 { return :fuel_set_aside }
  if forecast.after_burns.docked_at() is not none { return :marooned }
  if forecast.path.size > horizon { :adrift } else { :stranded }
}

fn advise_on_miss(now: Approach) -> Advice {
  is_ahead = now.offset().x < 0.0
  progress = if is_ahead { now.probe.gain_per_orbit() } else { -now.probe.gain_per_orbit() }
  if progress < -noticeable_drift {
    :receding(target: now.fragment, is_ahead)
  } else {
    :missing(now.fragment)
  }
}

fn pays_to_wait(now: Approach, slowest: Approach) -> Bool {
  is_leaving =
    now.offset().dot(now.relative_velocity()) > 0.0 and now.distance() > last_call_distance
  slowest.speed() < now.speed() - worthwhile_saving and not is_leaving
}

// The thruster whose next puff takes off the most relative speed.
fn best_brake(now: Approach) -> Thruster {
  Thruster.all.min_by(thruster => thruster.puff().push().dot(now.relative_velocity()))
    else panic("no thrusters")
}

pub fn Advice.words(self, has_plan: Bool, is_running: Bool = false) -> Text {
  match self {
    :set_out(target, true) =>
      "{letter(target)} lies ahead. To get ahead, slow down: tap Back ← and watch the dots."
    :set_out(target, false) =>
      "{letter(target)} lies behind. To fall behind, speed up: tap Forward → and watch the dots."
    :missing(target) => "The dots miss {letter(target)}. Nudge them into its ring."
    :receding(target, true) => "This orbit is higher and slower, so you'd fall away from {letter(target)}. Try Back ← instead."
    :receding(target, false) => "This orbit is lower and faster, so you'd run away from {letter(target)}. Try Forward → instead."
    :on_course(target) =>
      "On course for {letter(target)}, but too fast to dock. Brake once you're in its ring."
    :hold_on => "Hold on. The probe will slow down by itself, and that's free."
    :hold_for_burn => "Hold on. The probe will be slower after its next burn, but still too fast."
    :too_fast(target) =>
      "That's too fast to dock with {letter(target)}. Plan more braking in its ring."
    :brake(thruster) => "Brake now: tap {thruster.label} {thruster.arrow}"
    :brake_or_pass(thruster, passing, target) => "Brake now, or you'll pass {letter(passing)} and dock with {letter(target)}: tap {thruster.label} {thruster.arrow}"
    :docking(target) if has_plan and is_running =>
      "Hands off. The probe will fly its plan and dock with {letter(target)}."
    :docking(target) if has_plan => "That will dock with {letter(target)}. Press Space or Fire."
    :docking(target) => "Hands off. The probe will coast in and dock with {letter(target)}."
    :docking_later(thruster) =>
      "It will dock next time round. To dock now, tap {thruster.label} {thruster.arrow}"
    :fuel_set_aside => "The last of the fuel is set aside for a burn that won't fire."
    :adrift | :stranded if has_plan and is_running =>
      "The plan will empty the tank, with no docking in sight."
    :adrift if has_plan => "That would empty the tank, with no docking in sight."
    :adrift => "The tank is empty, with no docking in sight. Coast on in hope, or retry the hop."
    :stranded if has_plan => "That would empty the tank without docking."
    :stranded => "The tank is empty. Retry the hop, or end the mission."
    :marooned => "The tank is empty, so there's no leaving. End the mission."
  }
}
