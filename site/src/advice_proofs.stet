// The proofs about the advice that also take in the forecast, the plan or the gauges. The page runs
// none of this.
import ./advice { Tap, advise, next_tap }
import ./flight { Flight, TimedBurn, puffs_in }
import ./forecast { Forecast, followed }
import ./gauges { gauged }
import ./plan { Plan, after_due }

// The player is only told to give up on a hop if going on would end the mission with no other
// sample, and if there's a burn for a retry to take back.
pub proof fn gives_up_only_on_a_lost_hop(flight: Flight, waiting: List<TimedBurn>, tap: Tap) {
  spec ahead = Forecast(flight, waiting: waiting)
  spec last = followed(flight, waiting, ahead.path.size - 1)
  spec is_stranded = advise(flight, ahead, tap: tap) == :stranded
  claim if is_stranded {
    last.ending() is not none and last.samples.size <= flight.samples.size
  }

  // With a burn waiting, it only says what the plan would do.
  claim if is_stranded and waiting.is_empty() { flight.docked_at() is none }
}

// A player who's planning a brake in a ring is never just told to fire, if that would dock
// somewhere else. `flight` is as it will be once the burns for now are fired.
pub proof fn warns_before_a_plan_gives_up_a_ring(flight: Flight, plan: Plan, tapped_at: Int?) {
  require plan.selected is some(at) and 0 <= at < plan.burns.size
  require every timed in plan.burns { timed.tick >= flight.tick }

  spec waiting = plan.waiting(flight.tick)
  spec ahead = Forecast(flight, waiting: waiting)
  spec tap = next_tap(plan, flight.tick, tapped_at)
  spec can_brake_on = plan.selected_burn() is some(selected)
    and selected.tick == flight.tick
    and puffs_in(selected) > 0
    and waiting.sum(puffs_in) < flight.fuel
  spec docks_elsewhere = ahead.will_dock
    and ahead.pass is some(docking)
    and not flight.approach(docking.fragment).is_near()
  spec is_in_a_ring = any i in 0..flight.fragments.size { is_in_reach(flight, i) }
  claim if advise(flight, ahead, tap: tap) returns given {
    if is_in_a_ring and can_brake_on and docks_elsewhere { given is some(:brake_or_pass(_, _, _)) }
  }

  // With the clock stopped, that's the only time for the warning.
  claim if advise(flight, ahead, tap: tap) is some(:brake_or_pass(_, passing, target)) {
    can_brake_on and is_in_reach(flight, passing) and passing != target
  }
}

// While the player is told to brake, the gauges show the real probe and the fragment whose ring
// it's in.
pub proof fn gauges_follow_a_brake(flight: Flight, plan: Plan, tap: Tap) {
  spec planned = after_due(flight, plan.burns)
  spec ahead = Forecast(planned, waiting: plan.waiting(flight.tick))
  spec said = advise(planned, ahead, tap: tap)
  claim if said is some(:brake(_) | :brake_or_pass(_, _, _)) {
    gauged(flight, ahead, said) is some(shown)
      and is_in_reach(flight, shown.fragment)
      and identical(shown, flight.approach(shown.fragment))
  }
}

// Whether the probe is in the ring of this fragment, and hasn't sampled it.
spec fn is_in_reach(flight: Flight, fragment: Int) -> Bool {
  flight.approach(fragment).is_near() and not flight.has_sampled(fragment)
}
