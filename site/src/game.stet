// The mission that's being played, and its clock.
import ./forecast { Forecast }
import ./mission { Mission }
import ./thruster { Thruster }

const tick_ms = 25.0

// A stalled page gets no frames for a while, and the probe mustn't leap ahead when they come back.
const longest_frame_ms = 250.0

pub var mission = Mission(:seed_pearls)

pub live flight = @mission.flight
pub live forecast = Forecast(@flight)
pub live is_over = @flight.ending() is not none

pub fn nudge(thruster: Thruster) { _ = @mission.fire(thruster.puff()) }

task pass_time {
  run while not @is_over

  var last_frame = await Window.next_frame(), spare_ms = 0.0
  loop {
    now = await Window.next_frame()
    spare_ms += min(now - last_frame, longest_frame_ms)
    last_frame = now
    while spare_ms >= tick_ms and not @is_over {
      spare_ms -= tick_ms
      @mission.coast()
    }
  }
}
