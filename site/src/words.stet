// Figures as the page prints them.
import ./flight { Burn, docking_distance, docking_speed, is_near_enough, is_slow_enough }
import ./orbit
import ./thruster { Thruster }

// Rounding never makes a distance that's too far look near enough.
pub fn distance(meters: F64) -> Text {
  if meters >= 999.5 { return "{(meters / 1000.0).to_fixed(2)} km" }
  shown = if is_near_enough(meters) { meters } else { max(meters, docking_distance + 1.0) }
  "{shown.to_fixed(0)} m"
}

// Nor does it make a speed that's too fast look slow enough.
pub fn speed(meters_a_second: F64) -> Text {
  least = if is_slow_enough(meters_a_second) { 0.0 } else { docking_speed + 0.001 }
  "{(max(meters_a_second, least) * 100.0).to_fixed(1)} cm/s"
}

pub fn orbits(ticks: Int) -> Text {
  "{(F64(ticks) / F64(orbit.ticks_per_orbit)).to_fixed(2)} orbits"
}

pub fn time_until(ticks: Int) -> Text {
  if ticks == 0 { "now" } else { "in {orbits(ticks)}" }
}

pub fn burn(burn: Burn) -> Text {
  used = Thruster.all.filter(thruster => thruster.share_of(burn) > 0)
  if used.is_empty() { return "No puffs" }
  used.map(thruster => "{thruster.share_of(burn)} {thruster.label}").join(", ")
}

pub fn puffs(count: Int) -> Text { count.with_noun("puff", "puffs") }
