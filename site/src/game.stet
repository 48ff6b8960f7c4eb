// The mission that's being played, and its clock. While the clock is stopped, the thrusters only
// add to a plan, which costs nothing until it's fired.
import storage
import ./advice { advise }
import ./bests { Bests }
import ./comets { Comet }
import ./flight { Burn }
import ./forecast { Forecast }
import ./mission { Mission }
import ./pace
import ./sound
import ./thruster { Thruster }

// A stalled page gets no frames for a while, and the probe mustn't leap ahead when they come back.
const longest_frame_ms = 250.0

pub type Phase = choosing | flying | ended

pub var phase = Phase.choosing
pub var mission = Mission(:seed_pearls)
pub var plan = Burn {}
pub var is_paused = true
pub var is_fast = false
pub var is_new_best = false

// The mission as it stood at the latest docking, or at the launch.
var checkpoint = Mission(:seed_pearls)

live saved_bests = storage.slot("string-of-pearls.bests", Bests {})
pub live bests = @saved_bests.value

pub live flight = @mission.flight
pub live has_plan = @plan.cost() > 0
pub live can_retry = @flight != @checkpoint.flight

// The flight as it will be once the plan is fired. With no plan, that's the flight as it is.
pub live planned_flight = @flight.after(@plan)
pub live forecast = Forecast(@planned_flight)
pub live target = @forecast.pass.map(pass => @flight.approach(pass.fragment))
pub live advice = advise(@planned_flight, @forecast)

tested claim @plan.cost() <= @mission.flight.fuel and (@is_paused or @plan.cost() == 0)

pub fn nudge(thruster: Thruster) {
  if @is_paused { add_to_plan(thruster.puff()) } else { fire(thruster.puff()) }
}

fn fire(burn: Burn) {
  if @mission.fire(burn) { sound.puff() }
}

pub fn add_to_plan(burn: Burn) {
  pause()
  larger = @plan.plus(burn)
  if larger.cost() <= @flight.fuel { @plan = larger }
}

pub fn clear_plan() { @plan = Burn {} }

pub fn pause() { @is_paused = true }

pub fn resume() {
  fire(@plan)
  clear_plan()
  @is_paused = false
}

pub fn toggle_pause() {
  if @is_paused { resume() } else { pause() }
}

pub fn toggle_fast() { @is_fast = not @is_fast }

pub fn launch(comet: Comet) {
  @checkpoint = Mission(comet)
  @is_fast = false
  retry_hop()
}

pub fn retry_hop() {
  @mission = @checkpoint
  @phase = :flying
  clear_plan()
  pause()
}

pub fn end_mission() {
  @phase = :ended
  clear_plan()
  pause()
  finished = @flight
  @is_new_best = @saved_bests.change(it => it.enter(finished))
}

pub fn choose_comet() { @phase = :choosing }

// Passes one tick, and stops the clock if that ends the hop.
fn step() {
  samples = @flight.samples.size
  @mission.coast()
  has_docked = @flight.samples.size > samples
  if has_docked { sound.chime(samples) }

  if @flight.ending() is not none {
    end_mission()
  } else if has_docked {
    @checkpoint = @mission
    pause()
  }
}

task pass_time {
  run while not @is_paused

  var last_frame = await Window.next_frame(), spare_ms = 0.0
  loop {
    now = await Window.next_frame()
    spare_ms += min(now - last_frame, longest_frame_ms)
    last_frame = now
    while not @is_paused {
      tick_ms = pace.tick_ms(@flight, @is_fast)
      if spare_ms < tick_ms { break }
      spare_ms -= tick_ms
      step()
    }
  }
}

task pause_on_leaving {
  loop {
    await Window.wait_for(["blur"])
    pause()
  }
}
