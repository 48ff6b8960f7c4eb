// A recorded flight, which plays behind the title. It loops for show, and isn't frugal.
import ./flight { Burn }
import ./mission { Mission }

// Each is a tick, and the puffs to fire then: forward, and up.
const burns: List<(Int, Int, Int)> = [
  (0, -5, 13), (1392, 0, -10),
  (1393, -6, -14), (2401, 0, -11),
  (2402, -5, 14), (3795, 0, -11),
  (3796, -7, -14), (4822, 0, -12),
  (4823, -4, 12), (6211, 0, -9),
]

pub fn start() -> Mission { Mission(:necklace) }

pub fn advance(edit mission: Mission) {
  for (tick, ahead, up) in burns {
    if tick == mission.flight.tick { _ = mission.fire(Burn { ahead, up }) }
  }

  mission.coast()
}
