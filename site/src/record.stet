// What's kept of a mission that's under way. It's taken up again by flying it from the launch, so
// no record, however it's been edited, gives a mission that couldn't have been flown.
import json { Json }
import ./comets { Comet }
import ./flight { Burn, TimedBurn, puffs_in }
import ./mission { Mission }
import ./plan { Plan, blank }
import ./session { Session, stopped }

// The comet, the burns and the tick settle the flight. The fuel and the sampled fragments are there
// to check the flight by, so a record that's damaged is refused and doesn't become another mission.
pub data Record {
  comet: Comet,
  burns: List<TimedBurn>,
  tick: Int,
  fuel: Int,
  samples: List<Int>,
  // The plan as a stop of the clock leaves it. It's none if it's blank, as in an older page's
  // record.
  plan: Plan? = none,
}

pub Record is Json

pub fn burns_of(mission: Mission) -> List<TimedBurn> {
  claim result.sum(puffs_in) == mission.flight.comet.fuel - mission.flight.fuel

  mission.firings.map(firing => firing.timed)
}

// The mission that these burns give by this tick, and the place that its retry goes back to.
pub spec fn flown(comet: Comet, burns: [TimedBurn], tick: Int) -> (Mission, Mission) {
  decreases burns.size + max(tick, 0)

  if burns.last() is some(last) and last.tick >= tick {
    (before, checkpoint) = flown(comet, burns[..burns.size - 1], tick)
    return (fired(before, Burn { ahead: last.ahead, up: last.up }), checkpoint)
  }

  if tick <= 0 { return (Mission(comet), Mission(comet)) }
  (before, checkpoint) = flown(comet, burns, tick - 1)
  after = ticked(before)
  has_docked = after.flight.samples.size > before.flight.samples.size
  (after, if has_docked and after.flight.ending() is none { after } else { checkpoint })
}

// These two are for claims, which can't call a method that edits.
fn fired(take mission: Mission, burn: Burn) -> Mission {
  _ = mission.fire(burn)
  mission
}

fn ticked(take mission: Mission) -> Mission {
  mission.coast()
  mission
}

pub fn record_of(session: Session) -> Record? {
  claim (result is none) == (session.phase != :flying)

  if session.phase != :flying { return none }
  flight = session.mission.flight
  var stopped_plan = session.plan
  if not session.is_paused { stopped_plan.select_now(flight.tick) }

  Record {
    comet: flight.comet,
    burns: burns_of(session.mission),
    tick: flight.tick,
    fuel: flight.fuel,
    samples: flight.samples.map(sample => sample.arrival.fragment),
    plan: if stopped_plan == blank(flight.tick) { none } else { stopped_plan },
  }
}

// Returns none unless this is the record of a mission that's under way.
pub fn Record.replay(self) -> Session? {
  claim if result is some(session) { record_of(session) == self and session.is_paused }

  var session = Session()
  session.launch(@comet)
  for timed in @burns {
    // Puffs that are far beyond the tank couldn't even be added up.
    tank: Int = @comet.fuel
    if not (-tank <= timed.ahead <= tank and -tank <= timed.up <= tank) { return none }
    if not coast_to(edit session, timed.tick) { return none }
    session.add_to_plan(timed.burn())
    if not session.resume() { return none }
  }

  if not coast_to(edit session, @tick) { return none }
  session.restore_plan(@plan else blank(@tick))
  if record_of(session) == self { session } else { none }
}

// Taking up a mission changes nothing, except that it stops the clock.
pub proof fn a_replay_is_the_same_session(session: Session) {
  claim if record_of(session)?.replay() is some(again) { identical(again, stopped(session)) }
}

// Returns whether the mission gets to that tick.
fn coast_to(edit session: Session, tick: Int) -> Bool {
  while session.phase == :flying and session.mission.flight.tick < tick {
    _ = session.resume()
    _ = session.tick()
  }

  session.mission.flight.tick == tick
}
