// How fast the game's clock runs. This changes how long a flight takes to watch, and nothing else.
import ./advice { Tap, advise }
import ./flight { Flight, TimedBurn, docking_distance }
import ./forecast { Forecast }
import ./orbit

const usual_tick_ms = 25.0
const slowest_tick_ms = 150.0
pub const fast_factor = 4

// Near a fragment, the clock slows until the probe covers no more than this in each real second.
const arrival_meters = 60.0

// How many real milliseconds the next tick takes. An arrival is never hurried.
pub fn tick_ms(
  flight: Flight,
  is_fast: Bool,
  waiting: List<TimedBurn> = [],
  tap: Tap = :first,
) -> F64 {
  // Whenever the player is told to brake, the clock is at its slowest, even at fast forward.
  spec advice = advise(flight, Forecast(flight, waiting: waiting), tap: tap)
  claim if advice is some(:brake(_) | :brake_or_pass(_, _, _)) { result == 150.0 }

  if flight.nearest_unsampled() is some(nearest) and nearest.distance() < 1.5 * docking_distance {
    // A forecast takes a while, so it's only made where the advice could be to brake.
    if nearest.is_near() {
      said = advise(flight, Forecast(flight, waiting: waiting), tap: tap)
      if said?.brake_with() is not none { return slowest_tick_ms }
    }

    meters_a_tick = nearest.speed() * F64(orbit.tick_seconds)
    return (1000.0 * meters_a_tick / arrival_meters).clamp(usual_tick_ms, slowest_tick_ms)
  }

  if is_fast { usual_tick_ms / F64(fast_factor) } else { usual_tick_ms }
}
