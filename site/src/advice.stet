// What mission control advises, going by the forecast. wording.stet puts it into words.
import ./flight { Approach, Burn, Flight, TimedBurn, is_near_enough, one_tick_later }
import ./forecast { Forecast, horizon }
import ./orbit
import ./plan { Plan }
import ./thruster { Thruster }

// It's only worth waiting to brake if the probe will lose at least this much speed by itself, and
// isn't already leaving the ring from this far out.
const worthwhile_saving = 0.005
const last_call_distance = 180.0

// A probe that's nearly slow enough may drift out of the ring, and dock when it next comes round.
const long_wait: Int = orbit.ticks_per_orbit / 4

// A probe that loses this many meters in each orbit is plainly going the wrong way.
const noticeable_drift = 200.0

// While the clock is slowed for braking, this many ticks take three seconds.
const ticks_between_taps = 20

pub type Advice =
  | set_out(target: Int, is_ahead: Bool)
  | missing(target: Int)
  | receding(target: Int, is_ahead: Bool)
  | on_course(target: Int)
  | hold_on
  | hold_for_burn
  | too_fast(target: Int)
  | brake(Thruster)
  | brake_or_pass(thruster: Thruster, passing: Int, target: Int)
  | docking(target: Int)
  | docking_later(Thruster)
  | fuel_set_aside
  | adrift
  | stranded
  | marooned

// The thruster to tap, if this advice says "Brake now".
pub fn Advice.brake_with(self) -> Thruster? {
  if self is :brake(thruster) | :brake_or_pass(thruster, _, _) { thruster } else { none }
}

// What a tap would be, if the player made one.
pub type Tap =
  // The first puff for now, whether it's fired or planned.
  | first
  // A puff by hand that comes soon after another, while the clock runs.
  | another_by_hand
  // One more puff in the selected burn, which is for now.
  | another_planned
  // A change to the selected burn, which is for later.
  | for_later

// `tapped_at` is the tick of the latest puff by hand.
pub fn next_tap(plan: Plan, now: Int, tapped_at: Int?) -> Tap {
  match plan.selected_burn() {
    some(selected) if selected.tick > now => :for_later
    some(selected) if selected.burn() != Burn {} => :another_planned
    none if tapped_at is some(tick) and now - tick <= ticks_between_taps => :another_by_hand
    else => :first
  }
}

// `flight` is the one that the forecast starts from.
pub fn advise(flight: Flight, forecast: Forecast, tap: Tap = :first) -> Advice? {
  // It promises a docking just when the forecast does, and names the forecast's fragment.
  claim (result is some(:docking(_) | :docking_later(_) | :brake_or_pass(_, _, _)))
    == (forecast.will_dock and forecast.pass is not none)
  claim if result is some(:docking(target) | :brake_or_pass(_, _, target)) {
    forecast.pass?.fragment == target
  }

  // It only calls for a tap on the way to a docking if that tap takes a sample at the next tick.
  claim if result is some(:docking_later(thruster)) {
    one_tick_later(flight.after(thruster.puff())).samples.size > flight.samples.size
  }

  // It never calls for a tap that would be refused, or that would only change a later burn.
  claim if result is some(:brake(_) | :brake_or_pass(_, _, _) | :docking_later(_)) {
    tap != :for_later and forecast.waiting.sum(timed => timed.burn().cost()) < flight.fuel
  }

  // It only puts off braking if the forecast has a slower moment in the ring.
  claim if result is some(:hold_on | :hold_for_burn) {
    forecast.pass is some(slowest)
      and slowest.is_near()
      and slowest.speed() < flight.approach(slowest.fragment).speed()
  }

  // And it only calls that free if no burn comes first.
  claim if result == :hold_on and forecast.pass is some(slowest) {
    every timed in forecast.waiting { timed.tick > slowest.tick }
  }

  pass = try forecast.pass
  now = flight.approach(pass.fragment)
  planned = forecast.after_burns
  has_spare_fuel = flight.fuel > plan.cost(forecast.waiting)
  has_set_out = planned.fuel_used() > 0 and planned.docked_at() is none

  if forecast.will_dock and not has_spare_fuel { return :docking(pass.fragment) }
  if forecast.will_dock { return advise_on_docking(flight, forecast, pass, tap) }
  if not has_spare_fuel { return advise_on_empty_tank(forecast) }
  if not has_set_out {
    return :set_out(target: pass.fragment, is_ahead: lies_ahead(now))
  }

  if not pass.is_near() { return advise_on_miss(planned.approach(pass.fragment)) }
  if not now.is_near() { return :on_course(pass.fragment) }
  advise_in_ring(now, pass, forecast.waiting, tap)
}

// The dots end in a docking, and there's fuel for another tap.
fn advise_on_docking(flight: Flight, forecast: Forecast, docking: Approach, tap: Tap) -> Advice {
  // Partway through a brake, the dots can happen to end on another fragment. "Hands off" or "Press
  // Space" would then cost the player the one that they're braking for.
  if tap is :another_by_hand | :another_planned and other_ring(flight, docking) is some(here) {
    return :brake_or_pass(
      thruster: best_brake(here),
      passing: here.fragment,
      target: docking.fragment,
    )
  }

  if tap != :for_later and shortcut(flight, forecast, docking) is some(thruster) {
    return :docking_later(thruster)
  }

  :docking(docking.fragment)
}

// The unsampled fragment whose ring the probe is in, unless it's the one that it will dock with.
fn other_ring(flight: Flight, docking: Approach) -> Approach? {
  here = try flight.nearest_unsampled()
  if here.is_near() and here.fragment != docking.fragment { here } else { none }
}

// The thruster whose one puff would dock at once, and so save a long trip out of the ring and back.
fn shortcut(flight: Flight, forecast: Forecast, docking: Approach) -> Thruster? {
  now = flight.approach(docking.fragment)
  if not now.is_near() or docking.tick - now.tick <= long_wait { return none }

  brake = best_brake(now)
  docks_at_once = one_tick_later(flight.after(brake.puff())).samples.size > flight.samples.size
  if docks_at_once and leaves_ring(now, forecast) { brake } else { none }
}

// Whether the probe is ever outside this fragment's ring, from now until the forecast ends.
fn leaves_ring(now: Approach, forecast: Forecast) -> Bool {
  var rock = now.rock
  for position in forecast.path {
    if not is_near_enough((position - rock.position).length()) { return true }
    rock = rock.drifted()
  }

  false
}

// A forecast that runs its full length says nothing of what comes after, and a slow hop may yet
// dock.
fn advise_on_empty_tank(forecast: Forecast) -> Advice {
  if forecast.after_burns.fuel > 0 { return :fuel_set_aside }
  if forecast.after_burns.docked_at() is not none { return :marooned }
  if forecast.path.size > horizon { :adrift } else { :stranded }
}

fn advise_on_miss(now: Approach) -> Advice {
  is_ahead = lies_ahead(now)
  progress = if is_ahead { now.probe.gain_per_orbit() } else { -now.probe.gain_per_orbit() }
  if progress < -noticeable_drift {
    :receding(target: now.fragment, is_ahead)
  } else {
    :missing(now.fragment)
  }
}

// Whether the fragment is ahead of the probe.
fn lies_ahead(now: Approach) -> Bool { now.offset().x < 0.0 }

// The probe is in the ring of the marked pass, and even at its slowest it will be too fast.
fn advise_in_ring(now: Approach, slowest: Approach, waiting: [TimedBurn], tap: Tap) -> Advice {
  if pays_to_wait(now, slowest) {
    return if waiting.any(timed => timed.tick <= slowest.tick) { :hold_for_burn } else { :hold_on }
  }

  if tap == :for_later { :too_fast(now.fragment) } else { :brake(best_brake(now)) }
}

fn pays_to_wait(now: Approach, slowest: Approach) -> Bool {
  is_leaving =
    now.offset().dot(now.relative_velocity()) > 0.0 and now.distance() > last_call_distance
  slowest.speed() < now.speed() - worthwhile_saving and not is_leaving
}

// The thruster whose next puff takes off the most relative speed.
fn best_brake(now: Approach) -> Thruster {
  Thruster.all.min_by(thruster => thruster.puff().push().dot(now.relative_velocity()))
    else panic("no thrusters")
}
