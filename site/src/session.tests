import json
import ./flight { Flight }
import ./record { Record, record_of }

type Puffs = Int where -12 <= it <= 12
type Ticks = Int where 1 <= it <= 1500

type Step =
  | nudge(Puffs, Puffs)
  | drag(Puffs, Puffs)
  | clear
  | pause
  | resume
  | wait(Ticks)
  | retry
  | end
  | choose
  | launch(Comet)

// A plain version of a session, written from the README. `docked` is where a retry goes.
data Model {
  flight: Flight,
  docked: Flight,
  plan: Burn = Burn {},
  phase: Phase = :flying,
  is_running: Bool = false,
}

fn at_rest(flight: Flight) -> Model { Model { flight, docked: flight } }

fn Model.follow(edit self, step: Step) {
  match step {
    :launch(comet) => self = at_rest(Flight(comet))
    :retry => self = at_rest(@docked)
    :end => self = Model { flight: @flight, docked: @docked, phase: :ended }
    :choose => self = Model { flight: @flight, docked: @docked, phase: :choosing }
    _ if @phase != :flying => {}
    :nudge(ahead, up) if @is_running => _ = @flight.fire(Burn { ahead, up })
    :nudge(ahead, up) | :drag(ahead, up) => {
      @is_running = false
      larger = Burn { ahead: @plan.ahead + ahead, up: @plan.up + up }
      if larger.ahead.abs() + larger.up.abs() <= @flight.fuel { @plan = larger }
    }
    :clear => @plan = Burn {}
    :pause => @is_running = false
    :resume => {
      expect @flight.fire(@plan)
      (@plan, @is_running) = (Burn {}, true)
    }
    :wait(ticks) => for _ in 0..ticks {
      if not @is_running { return }
      @flight.coast()
      if @flight.ending() is not none {
        @follow(:end)
      } else if @flight.samples.size > @docked.samples.size {
        self = at_rest(@flight)
      }
    }
  }
}

fn follow(edit session: Session, step: Step) {
  match step {
    :nudge(ahead, up) => _ = session.nudge(Burn { ahead, up })
    :drag(ahead, up) => session.add_to_plan(Burn { ahead, up })
    :clear => session.clear_plan()
    :pause => session.pause()
    :resume => _ = session.resume()
    :wait(ticks) => for _ in 0..ticks { _ = session.tick() }
    :retry => session.retry_hop()
    :end => session.end_mission()
    :choose => session.choose_comet()
    :launch(comet) => session.launch(comet)
  }
}

// Random burns seldom dock, so a test begins with some of these, which visit A, B and C.
const whole_mission: List<Step> = [
  :launch(:seed_pearls), :nudge(-4, 0), :resume, :wait(1500),
  :nudge(-7, 0), :resume, :wait(1440), :nudge(7, 0), :wait(1),
  :nudge(-5, 0), :resume, :wait(1400), :wait(100),
]

test "a session agrees with a plain model, from any point of a mission" (
  lead: u8,
  steps: List<Step>,
) {
  var session = Session(), model = at_rest(Flight(:seed_pearls))
  for step in whole_mission[..=Int(lead) % whole_mission.size].list() + steps {
    follow(edit session, step)
    model.follow(step)
    expect session.mission.flight == model.flight and session.checkpoint.flight == model.docked
    expect session.plan == model.plan and session.phase == model.phase
    expect session.is_paused != model.is_running
  }
}

test "a retry of a complete mission goes back to before its last hop" {
  var session = Session()
  for step in whole_mission { follow(edit session, step) }
  expect session.phase == :ended and session.mission.flight.ending() == :complete

  session.retry_hop()
  expect session.mission.flight.docked_at() == 1 and session.mission.flight.fuel == 120 - 18
}

test "a session that's taken up from its text is the same, with the clock stopped and no plan" (
  lead: u8,
  steps: List<Step>,
) {
  var session = Session()
  for step in whole_mission[..=Int(lead) % whole_mission.size].list() + steps {
    follow(edit session, step)
    text = json.encode(record_of(session) else continue)
    expect json.decode<Record>(text).replay()
      == Session { ..session, plan: Burn {}, is_paused: true }
  }
}
