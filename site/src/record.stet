// What's kept of a mission that's under way. It's taken up again by flying it from the launch, so
// no record, however it's been edited, gives a mission that couldn't have been flown.
import json { Json }
import ./comets { Comet }
import ./flight { TimedBurn }
import ./mission { burns_of }
import ./plan { Plan, blank }
import ./session { Session, stopped }

// The comet, the burns and the tick settle the flight. The fuel and the sampled fragments are there
// to check the flight by, so a record that's damaged is refused and doesn't become another mission.
pub data Record {
  comet: Comet,
  burns: List<TimedBurn>,
  tick: Int,
  fuel: Int,
  samples: List<Int>,
  // The plan as a stop of the clock leaves it. It's none if it's blank, as in an older page's
  // record.
  plan: Plan? = none,
}

pub Record is Json

pub fn record_of(session: Session) -> Record? {
  claim (result is none) == (session.phase != :flying)

  if session.phase != :flying { return none }
  flight = session.mission.flight
  var stopped_plan = session.plan
  if not session.is_paused { stopped_plan.select_now(flight.tick) }

  Record {
    comet: flight.comet,
    burns: burns_of(session.mission),
    tick: flight.tick,
    fuel: flight.fuel,
    samples: flight.samples.map(sample => sample.arrival.fragment),
    plan: if stopped_plan == blank(flight.tick) { none } else { stopped_plan },
  }
}

// Returns none unless this is the record of a mission that's under way.
pub fn Record.replay(self) -> Session? {
  claim if result is some(session) { record_of(session) == self and session.is_paused }

  var session = Session()
  session.launch(@comet)
  for timed in @burns {
    // Puffs that are far beyond the tank couldn't even be added up.
    tank: Int = @comet.fuel
    if not (-tank <= timed.ahead <= tank and -tank <= timed.up <= tank) { return none }
    if not coast_to(edit session, timed.tick) { return none }
    session.add_to_plan(timed.burn())
    if not session.resume() { return none }
  }

  if not coast_to(edit session, @tick) { return none }
  session.restore_plan(@plan else blank(@tick))
  if record_of(session) == self { session } else { none }
}

// Taking up a mission changes nothing, except that it stops the clock.
pub proof fn a_replay_is_the_same_session(session: Session) {
  claim if record_of(session)?.replay() is some(again) { identical(again, stopped(session)) }
}

// Returns whether the mission gets to that tick.
fn coast_to(edit session: Session, tick: Int) -> Bool {
  while session.phase == :flying and session.mission.flight.tick < tick {
    _ = session.resume()
    _ = session.tick()
  }

  session.mission.flight.tick == tick
}
