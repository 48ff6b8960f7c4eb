// What's kept of a mission that's under way. It's taken up again by flying it from the launch, so
// no record, however it's been edited, gives a mission that couldn't have been flown.
import json { Json }
import ./comets { Comet }
import ./flight { Burn }
import ./session { Session }

pub data TimedBurn { tick: Int, ahead: Int, up: Int }

// The comet, the burns and the tick settle everything. The fuel and the sampled fragments are there
// to check the flight by, so a record that's damaged is refused and doesn't become another mission.
pub data Record { comet: Comet, burns: List<TimedBurn>, tick: Int, fuel: Int, samples: List<Int> }
pub Record is Json

pub fn record_of(session: Session) -> Record? {
  claim (result is none) == (session.phase != :flying)

  if session.phase != :flying { return none }
  flight = session.mission.flight
  Record {
    comet: flight.comet,
    burns: session.mission.firings.map(firing => TimedBurn {
      tick: firing.tick,
      ahead: firing.burn.ahead,
      up: firing.burn.up,
    }),
    tick: flight.tick,
    fuel: flight.fuel,
    samples: flight.samples.map(sample => sample.arrival.fragment),
  }
}

// Returns none unless this is the record of a mission that's under way.
pub fn Record.replay(self) -> Session? {
  claim if result is some(session) {
    record_of(session) == self and session.is_paused and session.plan == Burn {}
  }

  var session = Session()
  session.launch(@comet)
  for TimedBurn { tick, ahead, up } in @burns {
    // Puffs that are far beyond the tank couldn't even be added up.
    tank: Int = @comet.fuel
    if not (-tank <= ahead <= tank and -tank <= up <= tank) { return none }
    if not coast_to(edit session, tick) { return none }
    session.add_to_plan(Burn { ahead, up })
    if not session.resume() { return none }
  }

  if not coast_to(edit session, @tick) { return none }
  session.pause()
  if record_of(session) == self { session } else { none }
}

// Returns whether the mission gets to that tick.
fn coast_to(edit session: Session, tick: Int) -> Bool {
  while session.phase == :flying and session.mission.flight.tick < tick {
    _ = session.resume()
    _ = session.tick()
  }

  session.mission.flight.tick == tick
}
