// The proof that a retry neither doubles a burn nor loses one, whenever it comes. The page runs
// none of this.
import ./flight { Burn, TimedBurn, puffs_in }
import ./mission { burns_of }
import ./plan { coming_back, is_in_order }
import ./record { record_of }
import ./session { Session, due, retried, started, stopped, ticked }

pub proof fn a_second_retry_changes_nothing(session: Session) {
  claim identical(retried(retried(session)), retried(session))

  once = retried(session)
  start = session.checkpoint.flight.tick
  prove coming_back(burns_of(once.mission), start).is_empty()
  prove owed(once) == coming_back(once.plan.burns, start)
  prove coming_back(owed(session), start) == owed(session)
  same_retry(once, session)
}

pub proof fn a_stop_or_a_reload_changes_no_retry(session: Session) {
  claim identical(retried(stopped(session)), retried(session))
  claim if record_of(session)?.replay() is some(again) {
    identical(retried(again), retried(session))
  }

  same_retry(stopped(session), session)
  record.a_replay_is_the_same_session(session)
}

// By these two, a burn comes back just the same whether it's still waiting or has fired.
pub proof fn starting_the_clock_changes_no_retry(session: Session) {
  claim identical(retried(started(session)), retried(session))

  after = started(session)
  prove identical(after.checkpoint, session.checkpoint)
  firing_owes_the_same(session, after, session.mission.flight.tick)

  // The same burns are owed from the same checkpoint, and a retry depends on nothing else.
  same_retry(after, session)
}

pub proof fn a_tick_within_the_hop_changes_no_retry(session: Session) {
  require not ticked(session).is_paused

  claim identical(retried(ticked(session)), retried(session))

  after = ticked(session)
  firing_owes_the_same(session, after, session.mission.flight.tick + 1)
  same_retry(after, session)
}

// The burns that a retry would give back.
spec fn owed(session: Session) -> [TimedBurn] {
  coming_back(burns_of(session.mission) + session.plan.burns, session.checkpoint.flight.tick)
}

proof fn same_retry(one: Session, other: Session) {
  require identical(one.checkpoint, other.checkpoint), owed(one) == owed(other)

  claim identical(retried(one), retried(other))
}

proof fn firing_owes_the_same(before: Session, after: Session, now: Int) {
  require after.checkpoint.flight.tick == before.checkpoint.flight.tick
  require every timed in before.plan.burns { timed.tick >= now }
  require burns_of(after.mission) == burns_of(before.mission) + due(before.plan.burns, now)
  require after.plan.burns == before.plan.waiting(now)

  claim owed(after) == owed(before)

  (burns, start) = (before.plan.burns, before.checkpoint.flight.tick)
  each_burn_fires_or_waits(burns, now, start)
  earlier = coming_back(burns_of(before.mission), start)
  prove owed(before) == earlier + coming_back(burns, start)
  prove coming_back(burns_of(after.mission), start) == earlier + coming_back(due(burns, now), start)
  prove owed(after)
    == coming_back(burns_of(after.mission), start) + coming_back(after.plan.burns, start)
}

proof fn each_burn_fires_or_waits(burns: [TimedBurn], now: Int, start: Int) {
  require is_in_order(burns), every timed in burns { timed.tick >= now }

  spec waiting = burns.filter(timed => timed.tick > now and timed.burn() != Burn {})
  claim coming_back(due(burns, now), start) + coming_back(waiting, start)
    == coming_back(burns, start)

  if burns.size > 0 {
    each_burn_fires_or_waits(burns[..burns.size - 1], now, start)
  }
}
