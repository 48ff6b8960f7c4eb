// The session that's being played, with what its rules leave out: real time, sound and what's
// saved.
import storage
import ./advice { advise, next_tap }
import ./comets { Comet }
import ./flight { Burn }
import ./forecast { Forecast }
import ./gauges
import ./keeping
import ./mission { Mission }
import ./pace
import ./plan
import ./record { record_of }
import ./session { Session }
import ./sound
import ./thruster { Thruster }

// A stalled page gets no frames for a while, and the probe mustn't leap ahead when they come back.
const longest_frame_ms = 250.0

var session = kept_session()
pub var is_fast = false
pub var is_new_best = false

// The tick of the latest puff by hand, since the clock last started.
var tapped_at: Int? = none

live recovery = storage.watch(keeping.mission_key, on.outside_change: recover())

pub live phase = @session.phase
pub live mission = @session.mission
pub live plan = @session.plan
pub live is_paused = @session.is_paused
pub live flight = @mission.flight
pub live planned_puffs = plan.cost(@plan.burns)
pub live has_plan = @planned_puffs > 0
pub live can_clear = not @plan.burns.is_empty() and @plan != plan.blank(@flight.tick)
pub live selected_burn = @plan.selected_burn()?.burn() else Burn {}
pub live can_retry = @flight != @session.checkpoint.flight

// These two are what starting the clock would give, so the forecast doesn't change when it does.
pub live planned_flight = @session.planned_flight()
live waiting = @session.waiting()

pub live forecast = Forecast(@planned_flight, waiting: @waiting)
pub live advice = advise(@planned_flight, @forecast, tap: @tap)
pub live gauged = gauges.gauged(@flight, @forecast, @advice)
live tick_ms = pace.tick_ms(@flight, @is_fast, waiting: @waiting, tap: @tap)
live tap = next_tap(@plan, @flight.tick, @tapped_at)

// There's no pass to mark until the probe has set out, or is planned to.
pub live marked_pass = if @advice is some(:set_out(_, _)) { none } else { @forecast.pass }

fn kept_session() -> Session { keeping.read()?.replay() else Session() }

fn recover() {
  if @is_paused and keeping.accept_recovery() { @session = kept_session() }
}

fn keep() { keeping.keep(record_of(@session)) }

pub fn nudge(thruster: Thruster) {
  if @session.nudge(thruster.puff()) {
    sound.puff()
    @tapped_at = @flight.tick
  }

  keep()
}

pub fn add_to_plan(burn: Burn) {
  @session.add_to_plan(burn)
  keep()
}

pub fn add_burn() {
  pass = @marked_pass?.tick
  @session.add_burn(pass)
  keep()
}

pub fn shift_burn(ticks: Int) {
  @session.shift_burn(ticks)
  keep()
}

pub fn select_burn(at: Int) {
  @session.select_burn(at)
  keep()
}

pub fn remove_burn() {
  @session.remove_burn()
  keep()
}

pub fn clear_plan() {
  @session.clear_plan()
  keep()
}

pub fn pause() {
  @session.pause()
  keep()
}

pub fn toggle_pause() {
  if not @is_paused { return pause() }
  @tapped_at = none
  if @session.resume() { sound.puff() }
  keep()
}

pub fn toggle_fast() { @is_fast = not @is_fast }

pub fn launch(comet: Comet) {
  @session.launch(comet)
  @is_fast = false
  keep()
}

pub fn retry_hop() {
  @session.retry_hop()
  keep()
}

pub fn end_mission() {
  @session.end_mission()
  keep()
  enter_score()
}

pub fn choose_comet() {
  @session.choose_comet()
  keep()
}

fn enter_score() { @is_new_best = keeping.enter_score(@flight) }

fn step() {
  (samples, fuel) = (@flight.samples.size, @flight.fuel)
  if @session.tick() { sound.chime(samples) }
  has_fired = @flight.fuel < fuel
  if has_fired { sound.puff() }
  if @is_paused or has_fired { keep() }
  if @phase == :ended { enter_score() }
}

task pass_time {
  run while not @is_paused

  // The clock fires only what a tick finds in the plan.
  claim never uses Mission.fire except [kept_session, Session.tick]

  var last_frame = await Window.next_frame(), spare_ms = 0.0
  loop {
    now = await Window.next_frame()
    spare_ms += min(now - last_frame, longest_frame_ms)
    last_frame = now
    while not @is_paused and spare_ms >= @tick_ms {
      spare_ms -= @tick_ms
      step()
    }
  }
}

// This also keeps the mission as the page goes. A phone may discard a hidden page with no notice.
task pause_on_leaving {
  loop {
    await Window.wait_for(["blur", "visibilitychange", "pagehide"])
    pause()
  }
}
