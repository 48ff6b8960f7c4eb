// A recorded flight, which plays behind the title. It loops for show, and isn't frugal.
import ./flight { TimedBurn }
import ./mission { Mission }

const burns: List<TimedBurn> = [
  TimedBurn { tick: 0, ahead: -5, up: 13 },
  TimedBurn { tick: 1392, ahead: 0, up: -10 },
  TimedBurn { tick: 1393, ahead: -6, up: -14 },
  TimedBurn { tick: 2401, ahead: 0, up: -11 },
  TimedBurn { tick: 2402, ahead: -5, up: 14 },
  TimedBurn { tick: 3795, ahead: 0, up: -11 },
  TimedBurn { tick: 3796, ahead: -7, up: -14 },
  TimedBurn { tick: 4822, ahead: 0, up: -12 },
  TimedBurn { tick: 4823, ahead: -4, up: 12 },
  TimedBurn { tick: 6211, ahead: 0, up: -9 },
]

pub fn start() -> Mission { Mission(:necklace) }

pub fn advance(edit mission: Mission) {
  for timed in burns {
    if timed.tick == mission.flight.tick { _ = mission.fire(timed.burn()) }
  }

  mission.coast()
}
