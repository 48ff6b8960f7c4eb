// Which part of the sky is on the screen.
import ./comets { Comet }
import ./flight { Flight }
import ./vector { Vector }

// `center` is in meters, and `scale` is in pixels to a meter.
pub data Camera { center: Vector = Vector {}, scale: F64 }

// Where a position is drawn, in pixels from the middle of the picture. On a screen, y points down.
pub fn Camera.place(self, position: Vector) -> Vector {
  Vector { x: position.x - @center.x, y: @center.y - position.y } * @scale
}

// The `points` of an SVG polyline.
pub fn Camera.points(self, path: [Vector]) -> Text {
  path.map(position => @place(position).coordinates()).join(" ")
}

// Keeps the middle fragment in the middle, and shows the whole comet and the probe. `room` is the
// size of the picture.
pub fn whole_string(flight: Flight, room: Vector) -> Camera {
  probe = flight.probe.position
  reach = Vector { x: max(half_length(flight.comet), probe.x.abs()), y: probe.y.abs() }
  Camera { scale: scale_to_fit(reach, room) }
}

// This leaves some room behind the launch point, so that the first wrong move can be seen.
fn half_length(comet: Comet) -> F64 { comet.launch_point().position.x.abs() + 500.0 }

// The largest scale that shows `reach` to each side of the center, with a margin.
pub fn scale_to_fit(reach: Vector, room: Vector) -> F64 {
  margin = 24.0
  min((room.x / 2.0 - margin) / reach.x, max(room.y / 2.0 - margin, margin) / max(reach.y, 600.0))
}
