// The probe in the sky, with its exhaust and its moment of docking.
import ./camera { Camera, moved_to, turned_to }
import ./flight { docking_distance }
import ./mission { Mission }
import ./pieces { Probe }

const flame_ticks = 16

pub view Craft(mission: Mission, camera: Camera) {
  live flight = mission.flight

  <g class="probe" transform={moved_to(camera.place(@flight.probe.position))}>
    if @flight.docked_at() is not none and @flight.samples.last() is some(sample) {
      from =
        camera.place(sample.arrival.probe.position) - camera.place(sample.arrival.rock.position)
      <circle class="ripple" r={docking_distance * camera.scale}/>
      <g class="reeled-in" style.--from-x="{from.x}px" style.--from-y="{from.y}px"><Probe/></g>
    } else {
      if mission.firings.last() is some(firing) and @flight.tick - firing.timed.tick < flame_ticks {
        <path
          class="flame"
          d="M -6 -3.5 Q -14 -4 -30 0 Q -14 4 -6 3.5 Z"
          opacity={1.0 - F64(@flight.tick - firing.timed.tick) / F64(flame_ticks)}
          transform={turned_to(firing.timed.burn().push())}
        />
      }
      <Probe/>
    }
  </g>
}
