// The things in the sky. Each is drawn at the origin, in pixels.
import math { tau }
import random
import ./vector { Vector }

// The gradients that the pieces are painted with. Each screen draws this once.
pub view Paints() {
  <defs>
    <radialGradient id="ice" cx="0.35" cy="0.3" r="0.8">
      <stop offset="0" stop-color="#ffffff"/>
      <stop offset="0.45" stop-color="#e4dcf5"/>
      <stop offset="1" stop-color="#7d86b8"/>
    </radialGradient>
    <radialGradient id="coma">
      <stop offset="0" stop-color="#e9e2ff" stop-opacity="0.55"/>
      <stop offset="0.4" stop-color="#b3b9ff" stop-opacity="0.16"/>
      <stop offset="1" stop-color="#9db4ff" stop-opacity="0"/>
    </radialGradient>
    <radialGradient id="tail" fx="0.94" fy="0.5">
      <stop offset="0" stop-color="#d9dcff" stop-opacity="0.42"/>
      <stop offset="0.45" stop-color="#a9b4ff" stop-opacity="0.13"/>
      <stop offset="1" stop-color="#9db4ff" stop-opacity="0"/>
    </radialGradient>
  </defs>
}

// A lumpy outline about ten units in radius, which is always the same for a given fragment.
fn outline(fragment: Int) -> Text {
  var rng = random.new(u64(fragment + 9))
  var corners = List<Text>()
  for corner in 0..13 {
    (angle, radius) = (tau * F64(corner) / 13.0, 8.4 + 2.4 * rng.float())
    corners.push((Vector { x: angle.cos(), y: angle.sin() } * radius).coordinates())
  }

  corners.join(" ")
}

pub view Rock(fragment: Int, radius: F64) {
  live corners = outline(fragment)

  <g transform="scale({radius / 10.0})">
    <circle r="34" fill="url(#coma)"/>
    <polygon points={@corners} fill="url(#ice)"/>
    <g fill="#6a6f9e" opacity="0.3" transform="rotate({fragment * 100})">
      <circle cx="3" cy="2.5" r="2.2"/>
      <circle cx="-4" cy="1" r="1.3"/>
      <circle cx="0.5" cy="-4.5" r="1"/>
    </g>
  </g>
}

// The dust that sunlight blows off a fragment.
pub view Tail(radius: F64, sun_angle: F64) {
  <ellipse
    cx={-5.6 * radius}
    rx={7.0 * radius}
    ry={2.0 * radius}
    fill="url(#tail)"
    transform="rotate({-sun_angle.to_degrees()})"
  />
}

pub view Probe() {
  <g stroke="#070a18" stroke-width="1" stroke-linejoin="round">
    <path d="M -3 -13 h 6 v 8 h -6 z M -3 5 h 6 v 8 h -6 z" fill="#5d9dff"/>
    <path d="M -6 -4.5 h 9 l 4 2.5 v 4 l -4 2.5 h -9 z" fill="#ffd27d"/>
    <circle cx="1" r="1.7" fill="#070a18"/>
  </g>
}
