import ./flight { Approach }
import ./orbit { Body }
import ./vector { Vector }

expect distance(0.0) == "0 m" and distance(999.4) == "999 m" and distance(999.6) == "1.00 km"
expect distance(300.0) == "300 m" and distance(300.2) == "301 m"
expect speed(0.05) == "5.0 cm/s" and speed(0.0502) == "5.1 cm/s" and speed(0.07) == "7.0 cm/s"
expect orbits(2160) == "1.50 orbits"
expect puffs(1) == "1 puff" and puffs(0) == "0 puffs"

fn figure(reading: Str) -> F64 {
  reading.cut(' ').0.to_float() else panic("{reading} has no figure")
}

test "a reading is shown as within its limit just when it counts as within, however close it is" {
  for places in 1..=16 {
    for digit in -9..=9 {
      scale = 1.0 + F64.from_decimal(digit, -places)
      probe = Body { position: Vector { x: 300.0 * scale }, velocity: Vector { y: 0.05 * scale } }
      approach = Approach { tick: 0, fragment: 0, probe, rock: Body {} }
      expect (figure(distance(approach.distance())) <= 300.0) == approach.is_near()
      expect (figure(speed(approach.speed())) <= 5.0) == approach.is_slow()
    }
  }
}
