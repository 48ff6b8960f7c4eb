// A flight plan, and the ways to change it. Nothing here spends fuel.
import ./flight { Burn, Flight, TimedBurn, puffs_in }
import ./forecast { horizon }

// Earlier and Later move a burn by this many ticks.
pub const step = 72

// The burns are in time order. One is selected while the clock is stopped, and none while it runs.
pub data Plan { burns: List<TimedBurn> = [], selected: Int? = none }

// The plan of a clock that has stopped with no burn waiting.
pub fn blank(now: Int) -> Plan { Plan { burns: [empty_burn(now)], selected: 0 } }

// Those of a mission's burns that a retry to this tick gives back.
pub spec fn coming_back(burns: [TimedBurn], start: Int) -> [TimedBurn] {
  burns.filter(timed => puffs_in(timed) > 0 and 0 <= timed.tick - start <= 3 * 1440)
}

// The plan that a retry makes of a hop's burns. Like any plan, it goes no further than the dots do.
pub fn handed_back(burns: [TimedBurn], now: Int) -> Plan {
  proved require every timed in burns { timed.tick >= now }
  spec back = coming_back(burns, now)
  claim if back.is_empty() { result == blank(now) } else { result.burns == back }
  claim result.burns.sum(puffs_in) <= burns.sum(puffs_in)
  claim if is_in_order(burns) { is_in_order(result.burns) }

  kept = burns.filter(timed => timed.burn() != Burn {} and timed.tick <= now + horizon)
  prove kept == back
  if kept.is_empty() { blank(now) } else { Plan { burns: kept, selected: 0 } }
}

fn empty_burn(tick: Int) -> TimedBurn { Burn {}.at(tick) }

pub spec fn is_in_order(burns: [TimedBurn]) -> Bool {
  every later in 0..burns.size {
    every earlier in 0..later { burns[earlier].tick <= burns[later].tick }
  }
}

pub fn cost(burns: [TimedBurn]) -> Int {
  claim result == burns.sum(puffs_in)

  burns.sum(timed => timed.burn().cost())
}

// The flight once each burn that's set for its tick has been fired, one after another.
pub spec fn with_due_fired(flight: Flight, burns: [TimedBurn]) -> Flight {
  claim result.tick == flight.tick and result.comet == flight.comet
  claim identical(result.samples, flight.samples) and identical(result.fragments, flight.fragments)
  claim identical(result.probe.position, flight.probe.position)
  claim if every timed in burns { timed.tick != flight.tick } { identical(result, flight) }

  last = burns.last() else return flight
  before = with_due_fired(flight, burns[..burns.size - 1])
  if last.tick != flight.tick or puffs_in(last) > before.fuel { return before }
  before.after(Burn { ahead: last.ahead, up: last.up })
}

pub fn after_due(flight: Flight, burns: [TimedBurn]) -> Flight {
  claim identical(result, with_due_fired(flight, burns))

  var fired = copy flight
  for timed in burns {
    if timed.tick == flight.tick { _ = fired.fire(timed.burn()) }
  }

  fired
}

pub fn Plan.selected_burn(self) -> TimedBurn? { @burns[try @selected] }

// The burns that are left to wait once the clock starts.
pub fn Plan.waiting(self, now: Int) -> List<TimedBurn> {
  @burns.filter(timed => timed.tick > now and timed.burn() != Burn {})
}

// Whether this could be the plan of that flight, with its clock stopped.
pub fn Plan.suits(self, flight: Flight) -> Bool {
  claim result
    == (@selected is some(at)
      and 0 <= at < @burns.size
      and @burns.sum(puffs_in) <= flight.fuel
      and is_in_order(@burns)
      and every timed in @burns { 0 <= timed.tick - flight.tick <= 3 * 1440 })

  at = @selected else return false
  var earliest = flight.tick, spare = flight.fuel
  for i, timed in @burns {
    invariant spare == flight.fuel - @burns[..i].sum(puffs_in)
    invariant is_in_order(@burns[..i])
    invariant earliest == if i == 0 { flight.tick } else { @burns[i - 1].tick }
    invariant every other in @burns[..i] {
      flight.tick <= other.tick <= min(earliest, flight.tick + horizon)
    }

    if not (earliest <= timed.tick <= flight.tick + horizon) { return false }

    // Puffs that are far beyond the tank couldn't even be added up.
    if not (-spare <= timed.ahead <= spare and -spare <= timed.up <= spare) { return false }
    (earliest, spare) = (timed.tick, spare - timed.burn().cost())
  }

  spare >= 0 and 0 <= at < @burns.size
}

// Selects a burn for now, adding an empty one if there's none.
pub fn Plan.select_now(edit self, now: Int) {
  if @burns.first()?.tick != now { @burns.insert(0, empty_burn(now)) }
  @selected = 0
}

// Changes the selected burn, unless the whole plan would then cost more than `fuel`.
pub fn Plan.add_puffs(edit self, puffs: Burn, fuel: Int) {
  at = @selected else return
  before = @burns[at].burn()
  after = before.plus(puffs)
  if cost(@burns) - before.cost() + after.cost() > fuel { return }
  @burns[at] = after.at(@burns[at].tick)
}

// Moves the selected burn, which stops at now and at the horizon.
pub fn Plan.shift(edit self, ticks: Int, now: Int) {
  at = @selected else return
  tick = (@burns[at].tick + ticks).clamp(now, now + horizon)
  if tick == @burns[at].tick { return }
  moved = TimedBurn { ..@burns.remove(at), tick }
  place = @burns.find_where(other => other.tick > tick) else @burns.size
  @burns.insert(place, moved)
  @selected = place
}

// Adds an empty burn after all the others, and selects it. `pass` is the tick of the marked pass.
pub fn Plan.add_burn(edit self, pass: Int?, now: Int) {
  last = @burns.last()?.tick else now
  wanted = if pass is some(tick) and tick > last { tick } else { last + step }
  @selected = @burns.size
  @burns.push(empty_burn(min(wanted, now + horizon)))
}

pub fn Plan.remove_burn(edit self, now: Int) {
  _ = @burns.remove(@selected else return)
  @select_now(now)
}
