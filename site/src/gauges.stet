// Which fragment the gauges and their picture are for.
import ./advice { Advice }
import ./flight { Approach, Flight }
import ./forecast { Forecast }

// It's the fragment of the marked pass, unless the player is braking for another. `flight` is the
// real one, with none of its plan fired.
pub fn gauged(flight: Flight, forecast: Forecast, advice: Advice?) -> Approach? {
  if advice is some(:brake_or_pass(_, passing, _)) { return flight.approach(passing) }
  flight.approach((try forecast.pass).fragment)
}
