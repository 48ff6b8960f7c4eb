// Which part of the sky is on the screen.
import ./comets { Comet }
import ./flight { Approach, Flight }
import ./vector { Vector }

// `center` is in meters, and `scale` is in pixels to a meter. Heights are drawn `stretch` times as
// large.
pub data Camera { center: Vector = Vector {}, scale: F64, stretch: F64 = 1.0 }

// Where a position is drawn, in pixels from the middle of the picture. On a screen, y points down.
pub fn Camera.place(self, position: Vector) -> Vector {
  Vector { x: position.x - @center.x, y: (@center.y - position.y) * @stretch } * @scale
}

// Moves a share of the way to another camera, or all of it once the difference can't be seen.
pub fn Camera.toward(self, goal: Camera, share: F64) -> Camera {
  if @place(goal.center).length() < 0.2 and (goal.scale / @scale).is_near(1.0, 0.0005) {
    return goal
  }

  Camera {
    center: @center + (goal.center - @center) * share,
    scale: @scale + (goal.scale - @scale) * share,
  }
}

// The `points` of an SVG polyline.
pub fn Camera.points(self, path: [Vector]) -> Text {
  path.map(position => @place(position).coordinates()).join(" ")
}

// An SVG transform that moves a piece to a place in the picture.
pub fn moved_to(place: Vector) -> Text { "translate({place.coordinates()})" }

// An SVG transform that turns a piece that points right, so that it points along a direction in
// space.
pub fn turned_to(direction: Vector) -> Text {
  "rotate({(-direction.y.atan2(direction.x).to_degrees()).to_fixed(0)})"
}

// Keeps the middle fragment in the middle, and shows the whole comet and the probe. If the forecast
// `path` falls behind the comet, it shows some of that too. `room` is the size of the picture.
pub fn whole_string(flight: Flight, room: Vector, path: [Vector] = []) -> Camera {
  probe = flight.probe.position
  length = half_length(flight.comet)
  behind = (-(path.min_by(point => point.x)?.x else 0.0)).clamp(length, 2.0 * length)
  Camera { scale: scale_to_fit(Vector { x: max(behind, probe.x.abs()), y: probe.y.abs() }, room) }
}

// Shows just the probe, and the fragment that it's making for.
pub fn close_up(flight: Flight, pass: Approach?, room: Vector) -> Camera {
  target = pass.map(approach => flight.fragments[approach.fragment].position) else Vector {}
  around([flight.probe.position, target], 900.0, room)
}

// Shows every one of the positions, with `border` meters to spare all round.
pub fn around(positions: [Vector], border: F64, room: Vector) -> Camera {
  var low = positions[0], high = positions[0]
  for position in positions {
    low = Vector { x: min(low.x, position.x), y: min(low.y, position.y) }
    high = Vector { x: max(high.x, position.x), y: max(high.y, position.y) }
  }

  reach = (high - low) / 2.0 + Vector { x: border, y: border }
  Camera { center: (low + high) / 2.0, scale: scale_to_fit(reach, room) }
}

// This leaves some room behind the launch point, so that the first wrong move can be seen.
fn half_length(comet: Comet) -> F64 { comet.launch_point().position.x.abs() + 500.0 }

// The largest scale that shows `reach` to each side of the center, with a margin.
fn scale_to_fit(reach: Vector, room: Vector) -> F64 {
  margin = 24.0
  min((room.x / 2.0 - margin) / reach.x, max(room.y / 2.0 - margin, margin) / max(reach.y, 600.0))
}
