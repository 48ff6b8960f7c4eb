// What the page reads of the session and does to it, with what its rules leave out: real time and
// sound. The session itself is in keeping.stet, which keeps each change.
import ./advice { advise, next_tap }
import ./comets { Comet }
import ./flight { Burn }
import ./forecast { Forecast }
import ./gauges
import ./keeping
import ./mission { Mission }
import ./pace
import ./plan
import ./session { Session }
import ./sound
import ./thruster { Thruster }

// A stalled page gets no frames for a while, and the probe mustn't leap ahead when they come back.
const longest_frame_ms = 250.0

pub var is_fast = false
pub var is_new_best = false

// The tick of the latest puff by hand, since the clock last started.
var tapped_at: Int? = none

pub live phase = keeping.session.phase
pub live mission = keeping.session.mission
pub live plan = keeping.session.plan
pub live is_paused = keeping.session.is_paused
pub live flight = @mission.flight
pub live planned_puffs = plan.cost(@plan.burns)
pub live has_plan = @planned_puffs > 0
pub live can_clear = not @plan.burns.is_empty() and @plan != plan.blank(@flight.tick)
pub live selected_burn = @plan.selected_burn()?.burn() else Burn {}
pub live can_retry = @flight != keeping.session.checkpoint.flight

// These two are what starting the clock would give, so the forecast doesn't change when it does.
pub live planned_flight = keeping.session.planned_flight()
live waiting = keeping.session.waiting()

pub live forecast = Forecast(@planned_flight, waiting: @waiting)
pub live advice = advise(@planned_flight, @forecast, tap: @tap)
pub live gauged = gauges.gauged(@flight, @forecast, @advice)
live tick_ms = pace.tick_ms(@flight, @is_fast, waiting: @waiting, tap: @tap)
live tap = next_tap(@plan, @flight.tick, @tapped_at)

// There's no pass to mark until the probe has set out, or is planned to.
pub live marked_pass = if @advice is some(:set_out(_, _)) { none } else { @forecast.pass }

pub fn nudge(thruster: Thruster) {
  has_fired = keeping.change(session => session.nudge(thruster.puff()))
  if has_fired {
    sound.puff()
    @tapped_at = @flight.tick
  }
}

pub fn add_to_plan(burn: Burn) { keeping.change(session => session.add_to_plan(burn)) }

pub fn add_burn() {
  pass = @marked_pass?.tick
  keeping.change(session => session.add_burn(pass))
}

pub fn shift_burn(ticks: Int) { keeping.change(session => session.shift_burn(ticks)) }
pub fn select_burn(at: Int) { keeping.change(session => session.select_burn(at)) }
pub fn remove_burn() { keeping.change(session => session.remove_burn()) }
pub fn clear_plan() { keeping.change(session => session.clear_plan()) }
pub fn pause() { keeping.change(session => session.pause()) }

pub fn toggle_pause() {
  if not @is_paused { return pause() }
  @tapped_at = none
  has_fired = keeping.change(session => session.resume())
  if has_fired { sound.puff() }
}

pub fn toggle_fast() { @is_fast = not @is_fast }

pub fn launch(comet: Comet) {
  keeping.change(session => session.launch(comet))
  @is_fast = false
}

pub fn retry_hop() { keeping.change(session => session.retry_hop()) }

pub fn end_mission() {
  keeping.change(session => session.end_mission())
  @is_new_best = keeping.enter_score(@flight)
}

pub fn choose_comet() { keeping.change(session => session.choose_comet()) }

fn step() {
  (samples, fuel) = (@flight.samples.size, @flight.fuel)
  keeping.tick()
  if @flight.samples.size > samples { sound.chime(samples) }
  if @flight.fuel < fuel { sound.puff() }
  if @phase == :ended { @is_new_best = keeping.enter_score(@flight) }
}

task pass_time {
  run while not @is_paused

  // The clock fires only what a tick finds in the plan.
  claim never uses Mission.fire except [keeping.kept_session, Session.tick]

  var last_frame = await Window.next_frame(), spare_ms = 0.0
  loop {
    now = await Window.next_frame()
    spare_ms += min(now - last_frame, longest_frame_ms)
    last_frame = now
    while not @is_paused and spare_ms >= @tick_ms {
      spare_ms -= @tick_ms
      step()
    }
  }
}

// This also keeps the mission as the page goes. A phone may discard a hidden page with no notice.
task pause_on_leaving {
  loop {
    await Window.wait_for(["blur", "visibilitychange", "pagehide"])
    pause()
  }
}
