// The proof that a plan which is left alone is flown just as the dots showed. The page runs none of
// this.
import ./flight { Burn, Flight, TimedBurn, one_tick_later, puffs_in }
import ./forecast { Forecast, followed }
import ./mission { burns_of }
import ./plan { is_in_order, with_due_fired }
import ./session { Session, due, started, stopped }

// The dots are drawn from these two, so they're the same once the clock has started.
pub proof fn starting_the_clock_changes_no_dot(session: Session) {
  claim identical(started(session).mission.flight, session.planned_flight())
  claim started(session).plan.burns == session.waiting()
}

// A reload gives the stopped session, so it changes nothing either.
pub proof fn a_stop_changes_nothing(session: Session) {
  require not session.is_paused

  claim identical(started(stopped(session)), session)
  claim identical(session.planned_flight(), session.mission.flight)
  claim session.waiting() == session.plan.burns

  prove due(stopped(session).plan.burns, session.mission.flight.tick).is_empty()

  an_empty_burn_is_dropped(session.plan.burns, session.mission.flight.tick)
  prove stopped(session).waiting() == session.plan.burns
  prove identical(started(stopped(session)).mission, session.mission)
  prove identical(started(stopped(session)).plan, session.plan)
}

// Lets the clock run for any part of the forecast, or all of it.
pub fn run_for(start: Session, ticks: Int) -> Session {
  require not start.is_paused
  require 0 <= ticks < Forecast(start.mission.flight, waiting: start.plan.burns).path.size

  spec flight = start.mission.flight
  spec burns = start.plan.burns
  spec dots = Forecast(flight, waiting: burns)

  // The probe is on the dots.
  spec now = result.mission.flight
  claim now.tick == flight.tick + ticks and identical(now.probe.position, dots.path[ticks])

  // It docks just when and as they said.
  spec is_last = ticks == dots.path.size - 1
  spec docking = now.samples.get(flight.samples.size)?.arrival
  claim identical(docking, if is_last and dots.will_dock { dots.pass } else { none })

  // By their end, it has fired just the burns that they reached, once each and at their own ticks.
  spec reached = burns.filter(timed => dots.reaches(timed.tick))
  claim if is_last {
    burns_of(result.mission) == burns_of(start.mission) + reached
  }

  var session = start
  for passed in 0..ticks {
    invariant is_on_plan(session, start, passed)

    spec before = session
    spec earlier = followed(flight, burns, passed)
    prove earlier.samples.size == flight.samples.size and earlier.ending() is none
    prove not before.is_paused and before.plan.burns == after(burns, flight.tick + passed)
    _ = session.tick()
    spec drifted = one_tick_later(earlier)
    prove session.mission.flight.tick == flight.tick + passed + 1
    prove drifted.tick == flight.tick + passed + 1
    proof fired_burns_are_not_missed(flight.tick + passed, drifted, burns)
    proof burns_fire_in_order(burns, flight.tick + passed)
    prove identical(before.mission.flight, earlier)
    prove identical(followed(earlier, before.plan.burns, 0), earlier)
    spec is_over = drifted.samples.size > earlier.samples.size or drifted.ending() is not none
    prove identical(
      session.mission.flight,
      if is_over { drifted } else { with_due_fired(drifted, before.plan.burns) },
    )
    prove identical(with_due_fired(drifted, before.plan.burns), with_due_fired(drifted, burns))
    prove identical(session.mission.flight, followed(flight, burns, passed + 1))
  }

  session
}

spec fn is_on_plan(session: Session, start: Session, ticks: Int) -> Bool {
  (flight, burns, now) =
    (session.mission.flight, start.plan.burns, start.mission.flight.tick + ticks)
  is_over = flight.samples.size > start.mission.flight.samples.size or flight.ending() is not none
  identical(flight, followed(start.mission.flight, burns, ticks))
    and flight.tick == now
    and session.is_paused == is_over
    and (is_over or session.plan.burns == after(burns, now))
    and burns_of(session.mission)
      == burns_of(start.mission) + up_to(burns, if is_over { now - 1 } else { now })
}

spec fn up_to(burns: [TimedBurn], tick: Int) -> [TimedBurn] {
  burns.filter(timed => timed.tick <= tick)
}

spec fn after(burns: [TimedBurn], tick: Int) -> [TimedBurn] {
  burns.filter(timed => timed.tick > tick)
}

proof fn fired_burns_are_not_missed(tick: Int, flight: Flight, burns: [TimedBurn]) {
  require flight.tick > tick

  claim identical(with_due_fired(flight, after(burns, tick)), with_due_fired(flight, burns))

  if burns.size > 0 {
    fired_burns_are_not_missed(tick, flight, burns[..burns.size - 1])
  }
}

proof fn burns_fire_in_order(burns: [TimedBurn], tick: Int) {
  require is_in_order(burns), every timed in burns { puffs_in(timed) > 0 }

  claim up_to(burns, tick + 1) == up_to(burns, tick) + due(after(burns, tick), tick + 1)
  claim after(burns, tick + 1)
    == after(burns, tick).filter(timed => timed.tick > tick + 1 and timed.burn() != Burn {})

  if burns.size > 0 { burns_fire_in_order(burns[..burns.size - 1], tick) }
}

proof fn an_empty_burn_is_dropped(burns: [TimedBurn], now: Int) {
  require every timed in burns { timed.tick > now and puffs_in(timed) > 0 }

  spec listed = [TimedBurn { tick: now, ahead: 0, up: 0 }] + burns
  claim listed.filter(timed => timed.tick > now and timed.burn() != Burn {}) == burns
}
