// Marks the forecast's best chance of docking, and says how it would go.
import ./camera { Camera, moved_to }
import ./flight { Approach, Flight, docking_distance }
import ./vector { Vector }
import ./viewport
import ./words

const caption_half_width = 66.0

fn verdict(pass: Approach, will_dock: Bool) -> Text {
  if will_dock { return "Will dock" }
  if pass.is_near() {
    "Too fast: {words.speed(pass.speed())}"
  } else {
    "Misses by {words.distance(pass.distance())}"
  }
}

// The caption goes over the fragment's letter, and slides along rather than leave the sky at either
// side. The sky's height isn't known here, so pass.css keeps it from leaving at the top.
fn caption_place(fragment: Vector, ring: F64) -> Vector {
  limit = max(viewport.room.x / 2.0 - caption_half_width, 0.0)
  Vector { x: fragment.x.clamp(-limit, limit), y: fragment.y - max(ring, 10.0) - 50.0 }
}

pub view Pass(pass: Approach, will_dock: Bool, flight: Flight, camera: Camera) {
  live probe_then = camera.place(pass.probe.position)
  live rock_then = camera.place(pass.rock.position)
  live rock_now = camera.place(flight.fragments[pass.fragment].position)
  live ring = docking_distance * camera.scale
  live caption = caption_place(@rock_now, @ring)

  <g class="pass" class.gentle={will_dock} class.too-fast={pass.is_near() and not will_dock}>
    // A swaying fragment will have moved by then, so its ring is drawn where it will be.
    <circle class="ring-then" r={@ring} transform={moved_to(@rock_then)}/>
    <line x1={@probe_then.x} y1={@probe_then.y} x2={@rock_then.x} y2={@rock_then.y}/>
    <path class="marker" d="M 0 -6 L 6 0 L 0 6 L -6 0 Z" transform={moved_to(@probe_then)}/>
    <g transform={moved_to(@caption)} style.--y="{@caption.y}px">
      <text class="verdict">{verdict(pass, will_dock)}</text>
      <text class="when" y="16">{words.time_until(pass.tick - flight.tick)}</text>
    </g>
  </g>
}
