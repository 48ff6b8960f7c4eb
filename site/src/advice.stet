// What mission control says, going by the forecast.
import ./comets { letter }
import ./flight { Approach, Flight, is_near_enough, one_tick_later }
import ./forecast { Forecast, followed, horizon }
import ./orbit
import ./thruster { Thruster }

// It's only worth waiting to brake if the probe will lose at least this much speed by itself, and
// isn't already leaving the ring from this far out.
const worthwhile_saving = 0.005
const last_call_distance = 180.0

// A probe that's nearly slow enough may drift out of the ring, and dock when it next comes round.
const long_wait: Int = orbit.ticks_per_orbit / 4

// A probe that loses this many meters in each orbit is plainly going the wrong way.
const noticeable_drift = 200.0

pub type Advice =
  | set_out(target: Int, is_ahead: Bool)
  | missing(target: Int)
  | receding(target: Int, is_ahead: Bool)
  | on_course(target: Int)
  | hold_on
  | brake(Thruster)
  | brake_or_pass(thruster: Thruster, passing: Int, target: Int)
  | docking(target: Int)
  | docking_later(Thruster)
  | adrift
  | stranded
  | marooned

// The thruster to tap, if this advice says "Brake now".
pub fn Advice.brake_with(self) -> Thruster? {
  if self is :brake(thruster) | :brake_or_pass(thruster, _, _) { thruster } else { none }
}

pub fn advise(flight: Flight, forecast: Forecast, has_just_fired: Bool = false) -> Advice? {
  // It promises a docking just when the forecast does, and names the forecast's fragment.
  claim (result is some(:docking(_) | :docking_later(_) | :brake_or_pass(_, _, _)))
    == (forecast.will_dock and forecast.pass is not none)
  claim if result is some(:docking(target) | :brake_or_pass(_, _, target)) {
    forecast.pass?.fragment == target
  }

  // It only calls for a tap on the way to a docking if that tap takes a sample at the next tick.
  claim if result is some(:docking_later(thruster)) {
    one_tick_later(flight.after(thruster.puff())).samples.size > flight.samples.size
  }

  // It only puts off braking if the forecast has a slower moment in the ring.
  claim if result == :hold_on {
    forecast.pass is some(slowest)
      and slowest.is_near()
      and slowest.speed() < flight.approach(slowest.fragment).speed()
  }

  pass = try forecast.pass
  now = flight.approach(pass.fragment)
  if forecast.will_dock {
    // Partway through a brake, the dots can happen to end on another fragment. "Hands off" would
    // then cost the player the one that they're braking for.
    if has_just_fired
        and flight.fuel > 0
        and flight.nearest_unsampled() is some(here)
        and here.is_near()
        and here.fragment != pass.fragment {
      return :brake_or_pass(
        thruster: best_brake(here),
        passing: here.fragment,
        target: pass.fragment,
      )
    }

    brake = best_brake(now)
    can_hurry = now.is_near()
      and pass.tick - now.tick > long_wait
      and one_tick_later(flight.after(brake.puff())).samples.size > flight.samples.size
      and leaves_ring(now, forecast)
    return if can_hurry { :docking_later(brake) } else { :docking(pass.fragment) }
  }

  if flight.fuel == 0 { return advise_on_empty_tank(flight, forecast) }
  if flight.fuel_used() == 0 or flight.docked_at() is not none {
    return :set_out(target: pass.fragment, is_ahead: now.offset().x < 0.0)
  }

  if not pass.is_near() { return advise_on_miss(now) }
  if not now.is_near() { return :on_course(pass.fragment) }
  if pays_to_wait(now, pass) { :hold_on } else { :brake(best_brake(now)) }
}

// The player is only told to give up on a hop if coasting would end the mission with no other
// sample, and if there's a burn for a retry to take back.
pub proof fn gives_up_only_on_a_lost_hop(flight: Flight) {
  spec ahead = Forecast(flight)
  spec last = followed(flight, [], ahead.path.size - 1)
  claim if advise(flight, ahead) == :stranded {
    last.ending() is not none and last.samples.size <= flight.samples.size
  }

  claim if advise(flight, ahead) == :stranded { flight.docked_at() is none }
}

// Whether the probe is ever outside this fragment's ring, from now until the forecast ends.
fn leaves_ring(now: Approach, forecast: Forecast) -> Bool {
  var rock = now.rock
  for position in forecast.path {
    if not is_near_enough((position - rock.position).length()) { return true }
    rock = rock.drifted()
  }

  false
}

// A forecast that runs its full length says nothing of what comes after, and a slow hop may yet
// dock.
fn advise_on_empty_tank(flight: Flight, forecast: Forecast) -> Advice {
  if flight.docked_at() is not none { return :marooned }
  if forecast.path.size > horizon { :adrift } else { :stranded }
}

fn advise_on_miss(now: Approach) -> Advice {
  is_ahead = now.offset().x < 0.0
  progress = if is_ahead { now.probe.gain_per_orbit() } else { -now.probe.gain_per_orbit() }
  if progress < -noticeable_drift {
    :receding(target: now.fragment, is_ahead)
  } else {
    :missing(now.fragment)
  }
}

fn pays_to_wait(now: Approach, slowest: Approach) -> Bool {
  is_leaving =
    now.offset().dot(now.relative_velocity()) > 0.0 and now.distance() > last_call_distance
  slowest.speed() < now.speed() - worthwhile_saving and not is_leaving
}

// The thruster whose next puff takes off the most relative speed.
fn best_brake(now: Approach) -> Thruster {
  Thruster.all.min_by(thruster => thruster.puff().push().dot(now.relative_velocity()))
    else panic("no thrusters")
}

pub fn Advice.words(self, has_plan: Bool) -> Text {
  match self {
    :set_out(target, true) =>
      "{letter(target)} lies ahead. To get ahead, slow down: tap Back ← and watch the dots."
    :set_out(target, false) =>
      "{letter(target)} lies behind. To fall behind, speed up: tap Forward → and watch the dots."
    :missing(target) => "The dots miss {letter(target)}. Nudge them into its ring."
    :receding(target, true) => "This orbit is higher and slower, so you'd fall away from {letter(target)}. Try Back ← instead."
    :receding(target, false) => "This orbit is lower and faster, so you'd run away from {letter(target)}. Try Forward → instead."
    :on_course(target) =>
      "On course for {letter(target)}, but too fast to dock. Brake once you're in its ring."
    :hold_on => "Hold on. The probe will slow down by itself, and that's free."
    :brake(thruster) => "Brake now: tap {thruster.label} {thruster.arrow}"
    :brake_or_pass(thruster, passing, target) => "Brake now, or you'll pass {letter(passing)} and dock with {letter(target)}: tap {thruster.label} {thruster.arrow}"
    :docking(target) if has_plan => "That will dock with {letter(target)}. Press Space or Fire."
    :docking(target) => "Hands off. The probe will coast in and dock with {letter(target)}."
    :docking_later(thruster) =>
      "It will dock next time round. To dock now, tap {thruster.label} {thruster.arrow}"
    :adrift if has_plan => "That would empty the tank, with no docking in sight."
    :adrift => "The tank is empty, with no docking in sight. Coast on in hope, or retry the hop."
    :stranded if has_plan => "That would empty the tank without docking."
    :stranded => "The tank is empty. Retry the hop, or end the mission."
    :marooned => "The tank is empty, so there's no leaving. End the mission."
  }
}
