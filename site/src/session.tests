import json
import ./forecast { Forecast }
import ./pilots { burn, fly }
import ./record { Record, record_of }

type Puffs = Int where -12 <= it <= 12
type Ticks = Int where 1 <= it <= 1500

type Presses = Int where -70 <= it <= 70
type Place = Int where -1 <= it <= 4

type Step =
  | nudge(Puffs, Puffs)
  | drag(Puffs, Puffs)
  | later(Presses)
  | add(pass_in: Ticks?)
  | select(Place)
  | remove
  | clear
  | pause
  | resume
  | wait(Ticks)
  | retry
  | end
  | choose
  | launch(Comet)

data Entry { tick: Int, burn: Burn = Burn {}, is_selected: Bool = false }

// A plain version of a session, written from the README. `docked` is where a retry goes, and
// `fired` is what has been fired since.
data Model {
  flight: Flight,
  docked: Flight,
  fired: List<Entry> = [],
  plan: List<Entry> = [],
  phase: Phase = :flying,
  is_running: Bool = false,
}

fn at_rest(flight: Flight) -> Model {
  Model { flight, docked: flight, plan: [Entry { tick: flight.tick, is_selected: true }] }
}

fn Model.can_pay(self) -> Bool {
  @plan.sum(entry => entry.burn.ahead.abs() + entry.burn.up.abs()) <= @flight.fuel
}

fn Model.select(edit self, at: Int) {
  for i in 0..@plan.size { @plan[i].is_selected = i == at }
}

fn Model.select_now(edit self) {
  if not @plan.any(entry => entry.tick == @flight.tick) {
    @plan.insert(0, Entry { tick: @flight.tick })
  }

  @select(0)
}

fn Model.stop(edit self) {
  if @is_running { @select_now() }
  @is_running = false
}

fn Model.fire(edit self, burn: Burn) -> Bool {
  @fired.push(Entry { tick: @flight.tick, burn })
  @flight.fire(burn)
}

fn Model.fire_due(edit self) {
  for entry in @plan.filter(entry => entry.tick == @flight.tick) { expect @fire(entry.burn) }
  now = @flight.tick
  @plan.retain(entry => entry.tick != now and entry.burn != Burn {})
}

fn Model.follow(edit self, step: Step) {
  (now, limit) = (@flight.tick, @flight.tick + 4320)
  match step {
    :launch(comet) => self = at_rest(Flight(comet))
    :retry => {
      var again = Model { flight: @docked, docked: @docked }
      for entry in @fired + @plan {
        if entry.burn != Burn {} and entry.tick - @docked.tick <= 4320 { again.plan.push(entry) }
      }

      if again.plan.is_empty() { again.select_now() } else { again.select(0) }
      self = again
    }
    :end => self = Model { flight: @flight, docked: @docked, fired: @fired, phase: :ended }
    :choose => self = Model { flight: @flight, docked: @docked, fired: @fired, phase: :choosing }
    _ if @phase != :flying => {}
    :nudge(ahead, up) if @is_running => {
      var tried = copy self
      if tried.fire(Burn { ahead, up }) and tried.can_pay() { self = tried }
    }
    :nudge(ahead, up) | :drag(ahead, up) => {
      @stop()
      var tried = copy self
      for edit entry in tried.plan {
        if entry.is_selected {
          entry.burn = Burn { ahead: entry.burn.ahead + ahead, up: entry.burn.up + up }
        }
      }

      if tried.can_pay() { self = tried }
    }
    :later(presses) => for _ in 0..presses.abs() {
      chosen = @plan.first_where(entry => entry.is_selected) else return
      tick = if presses > 0 { min(chosen.tick + 72, limit) } else { max(chosen.tick - 72, now) }
      if tick == chosen.tick { return }
      @plan = (@plan.filter(entry => not entry.is_selected) + [Entry { ..chosen, tick }]).sorted_by(
        entry => entry.tick
      )
    }
    :add(pass_in) => {
      @stop()
      var tick = min((@plan.map(entry => entry.tick).max() else now) + 72, limit)
      if pass_in is some(ticks) and @plan.all(entry => entry.tick < now + ticks) {
        tick = now + ticks
      }

      @plan.push(Entry { tick })
      @select(@plan.size - 1)
    }
    :select(at) => {
      if 0 <= at < @plan.size {
        if @is_running { @plan.insert(0, Entry { tick: now }) }
        @select(if @is_running { at + 1 } else { at })
        @is_running = false
      }

      @stop()
    }
    :remove | :clear => {
      @plan.retain(entry => step == :remove and not entry.is_selected)
      if not @is_running { @select_now() }
    }
    :pause => @stop()
    :resume => {
      @select(-1)
      @fire_due()
      @is_running = true
    }
    :wait(ticks) => for _ in 0..ticks {
      if not @is_running { return }
      @flight.coast()
      if @flight.ending() is not none {
        @follow(:end)
      } else if @flight.samples.size > @docked.samples.size {
        self = at_rest(@flight)
      } else {
        @fire_due()
      }
    }
  }
}

fn entries(plan: Plan) -> List<Entry> {
  List.filled_by(plan.burns.size, i => Entry {
    tick: plan.burns[i].tick,
    burn: plan.burns[i].burn(),
    is_selected: plan.selected == i,
  })
}

fn follow(edit session: Session, step: Step) {
  match step {
    :nudge(ahead, up) => _ = session.nudge(Burn { ahead, up })
    :drag(ahead, up) => session.add_to_plan(Burn { ahead, up })
    :later(presses) => for _ in 0..presses.abs() {
      session.shift_burn(if presses > 0 { plan.step } else { -plan.step })
    }
    :add(pass_in) => session.add_burn(pass_in.map(ticks => session.mission.flight.tick + ticks))
    :select(at) => session.select_burn(at)
    :remove => session.remove_burn()
    :clear => session.clear_plan()
    :pause => session.pause()
    :resume => _ = session.resume()
    :wait(ticks) => for _ in 0..ticks { _ = session.tick() }
    :retry => session.retry_hop()
    :end => session.end_mission()
    :choose => session.choose_comet()
    :launch(comet) => session.launch(comet)
  }
}

fn after(steps: [Step]) -> Session {
  var session = Session()
  for step in steps { follow(edit session, step) }
  session
}

// Random burns seldom dock, so a test begins with some of these, which visit A, B and C.
const whole_mission: List<Step> = [
  :launch(:seed_pearls),
  :nudge(-4, 0),
  :add(pass_in: 1287),
  :nudge(0, -3),
  :resume,
  :wait(1500),
  :nudge(-7, 0),
  :add(pass_in: 1440),
  :nudge(3, 0),
  :resume,
  :wait(1400),
  :wait(40),
  :nudge(4, 0),
  :wait(1),
  :nudge(-5, 0),
  :resume,
  :wait(1400),
  :wait(100),
]

test "a session agrees with a plain model, from any point of a mission" (
  lead: u8,
  steps: List<Step>,
) {
  var session = Session(), model = at_rest(Flight(:seed_pearls))
  for step in whole_mission[..=Int(lead) % whole_mission.size].list() + steps {
    follow(edit session, step)
    model.follow(step)
    expect session.mission.flight == model.flight and session.checkpoint.flight == model.docked
    expect entries(session.plan) == model.plan and session.phase == model.phase
    expect session.is_paused != model.is_running
  }
}

test "a retry of a complete mission goes back to before its last hop" {
  var session = after(whole_mission)
  expect session.phase == :ended and session.mission.flight.ending() == :complete

  session.retry_hop()
  expect session.mission.flight.docked_at() == 1 and session.mission.flight.fuel == 120 - 18
}

test "a session that's taken up from its text is the same, plan and all, with the clock stopped" (
  lead: u8,
  steps: List<Step>,
) {
  var session = Session()
  for step in whole_mission[..=Int(lead) % whole_mission.size].list() + steps {
    follow(edit session, step)
    text = json.encode(record_of(session) else continue)
    expect json.decode<Record>(text).replay() == stopped(session)
  }
}

fn forecast_of(session: Session) -> Forecast {
  Forecast(session.planned_flight(), waiting: session.waiting())
}

// Starts the clock, and lets it run to this tick or the end of the hop.
fn run_to(edit session: Session, tick: Int) -> Flight {
  _ = session.resume()
  while not session.is_paused and session.mission.flight.tick < tick { _ = session.tick() }
  session.mission.flight
}

type Draft = List<(Puffs, Puffs, Presses)> where it.size <= 5

test "a plan that's left alone is flown as it was forecast, however often the clock stops" (
  lead: u8,
  draft: Draft,
  stops_every: Ticks,
) {
  var session = after(whole_mission[..=Int(lead) % (whole_mission.size - 1)])
  for (ahead, up, presses) in draft {
    for step in [Step.add(pass_in: none), :nudge(ahead, up), :later(presses)] {
      follow(edit session, step)
    }
  }

  (forecast, start) = (forecast_of(session), session.mission)
  reached =
    session.plan.burns.filter(timed => forecast.reaches(timed.tick) and timed.burn() != Burn {})
  for ticks, point in forecast.path {
    expect run_to(edit session, forecast.start_tick + ticks).probe.position == point
    if ticks % stops_every == 0 { session.pause() }
  }

  expect burns_of(session.mission) == burns_of(start) + reached
  docking = session.mission.flight.samples.get(start.flight.samples.size)?.arrival
  expect docking == if forecast.will_dock { forecast.pass } else { none }
}

test "a later burn's fuel goes at its tick, and the mission is the one that firing by hand gives" {
  var session = after([:launch(:loose_strand), :nudge(-4, 0), :later(7)])
  expect run_to(edit session, 503).fuel == 280
  expect not session.tick() and session.mission.flight.fuel == 276 and not session.is_paused
  expect run_to(edit session, 3000).tick == 2082
  expect session.mission == fly(:loose_strand, [burn(504, -4)])
}

test "a docking drops a burn for that very tick, and one that's a step earlier fires" {
  (presses, tick, fuel) = each((0, 1287, 116), (-1, 1216, 113))
  var session = after([
    :launch(:seed_pearls),
    :nudge(-4, 0),
    :add(pass_in: 1287),
    :nudge(0, -3),
    :later(presses),
  ])
  flight = run_to(edit session, 3000)
  expect flight.docked_at() == 0 and flight.tick == tick and flight.fuel == fuel
  expect session.plan == blank(tick)
}

test "a puff by hand can't take the fuel that a waiting burn needs" {
  var session = after([:launch(:seed_pearls)])
  session.add_to_plan(Burn { up: 118 })
  for step in [Step.later(10), :resume] { follow(edit session, step) }
  expect [1, 2, 3].map(_ => session.nudge(Burn { ahead: -1 })) == [true, true, false]
  expect run_to(edit session, 719).fuel == 118 and run_to(edit session, 720).fuel == 0
}

test "one timed burn for each hop flies Loose Strand for gold" {
  var session = after([:launch(:loose_strand)])
  for (puffs, presses, tick) in [
    (6, 3, 1418), (7, 16, 3552), (8, 19, 5899), (4, 2, 7680), (7, 13, 9683), (8, 16, 11_851),
    (7, 0, 12_803),
  ] {
    for step in [Step.nudge(-puffs, 0), :later(presses)] { follow(edit session, step) }
    expect forecast_of(session).will_dock and run_to(edit session, 20_000).tick == tick
  }

  expect session.mission.flight.ending() == :complete and session.mission.flight.fuel == 233
}

test "a retry keeps the order of burns at one tick, whether they were fired, tapped or planned" {
  session = after([
    :launch(:seed_pearls), :nudge(0, 2), :later(1), :add(pass_in: none), :nudge(3, 0), :later(-1),
    :resume, :wait(72), :nudge(-1, 0), :nudge(0, -1), :drag(-4, 0), :add(pass_in: none), :retry,
  ])
  burns = [burn(72, 0, up: 2), burn(72, 3), burn(72, -1), burn(72, 0, up: -1), burn(72, -4)]
  expect session.plan == Plan { burns, selected: 0 }
}

test "a retry of the last hop doesn't bring back a burn that the last docking dropped" {
  var session = after(whole_mission[..whole_mission.size - 3])
  for step in [Step.add(pass_in: 1500), :nudge(0, 9), :resume, :wait(1500)] {
    follow(edit session, step)
  }

  expect session.mission.flight.ending() == :complete
  session.retry_hop()
  expect session.plan.burns == [burn(2728, -5)]
}

test "a retry brings back a burn from three orbits into the hop, and none from later" {
  var session = after([:launch(:seed_pearls), :nudge(-4, 0), :resume, :wait(1287)])
  _ = run_to(edit session, 1287 + 4320)
  for step in [Step.nudge(0, 1), :wait(1), :nudge(0, 2), :drag(0, 3), :retry] {
    follow(edit session, step)
  }

  expect session.plan == Plan { burns: [burn(1287 + 4320, 0, up: 1)], selected: 0 }
  expect forecast_of(session).reaches(1287 + 4320) and record_of(session)?.replay() == session
}

test "a hop that's retried and left alone is flown again just as it was" (
  lead: u8,
  taps: List<(Puffs, Puffs, Ticks)>,
) {
  var session = after(whole_mission[..=Int(lead) % (whole_mission.size - 1)])
  (hop, limit) = (session.checkpoint, session.checkpoint.flight.tick + 4320)
  for (ahead, up, ticks) in taps {
    _ = run_to(edit session, min(session.mission.flight.tick + ticks, limit))
    if session.checkpoint != hop { return }
    _ = session.nudge(Burn { ahead, up })
  }

  _ = session.resume()
  first_time = session.mission
  session.retry_hop()
  _ = run_to(edit session, first_time.flight.tick)
  expect session.mission == first_time
}

test "hops that are mended after a retry dock at their exact ticks" {
  var session = after([:launch(:seed_pearls), :nudge(-5, 0), :resume, :wait(1200), :retry])
  follow(edit session, :nudge(1, 0))
  expect run_to(edit session, 9000).tick == 1287

  for step in [Step.nudge(-7, 0), :add(pass_in: 1440), :nudge(1, 0), :resume, :wait(713), :retry] {
    follow(edit session, step)
  }

  for step in [Step.select(1), :nudge(2, 0)] { follow(edit session, step) }
  expect run_to(edit session, 9000).tick == 2728
  follow(edit session, :nudge(-5, 0))
  expect run_to(edit session, 9000).tick == 4165

  session = after([
    :launch(:loose_strand), :nudge(-4, 0), :later(6), :resume, :wait(1000), :retry, :later(1),
  ])
  expect run_to(edit session, 9000).tick == 2082

  session = after([
    :launch(:seed_pearls), :resume, :wait(144), :nudge(-1, 0), :nudge(-1, 0), :wait(144),
    :nudge(0, 1), :wait(112), :retry, :retry,
  ])
  expect run_to(edit session, 9000).tick == 2793 and session.mission.flight.fuel == 117
}
