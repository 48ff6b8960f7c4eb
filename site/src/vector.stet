// A position or a velocity in the plane of the orbit. x points the way that the comet travels, and
// y points away from the planet.
pub data Vector { x: F64 = 0.0, y: F64 = 0.0 }
pub Vector is vector

pub fn Vector.length(self) -> F64 { (@x * @x + @y * @y).sqrt() }

pub fn Vector.dot(self, other: Vector) -> F64 { @x * other.x + @y * other.y }

// The same direction, cut short if it's longer than `limit`.
pub fn Vector.limited_to(self, limit: F64) -> Vector {
  if @length() <= limit { self } else { self * (limit / @length()) }
}

// The two numbers as SVG takes them, to a tenth of a pixel.
pub fn Vector.coordinates(self) -> Text { "{@x.to_fixed(1)},{@y.to_fixed(1)}" }
