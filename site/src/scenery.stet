// The stars and the planet, which are only there to be looked at.
import random
import ./orbit

data Star { x: F64, y: F64, radius: F64, brightness: F64 }

const stars: List<Star> = scatter_stars(320)

fn scatter_stars(count: Int) -> List<Star> {
  var rng = random.new(1994)
  var scattered = List<Star>()
  for _ in 0..count {
    (x, y, size) = (rng.float(), rng.float(), rng.float().powi(3))
    scattered.push(Star {
      x: x * 1600.0,
      y: y * 1000.0,
      radius: 0.5 + size * 0.8,
      brightness: 0.2 + size * 0.5,
    })
  }

  scattered
}

// A belt of cloud: how far below the horizon it starts, and how fast its streaks slide by.
table Belt | depth: F64 | color: Literal | streak_color: Literal | streaks: Literal | pace: F64 {
  cream    | 0.0        | "#f3dfc0"      | "#fff6e4"             | "160 90 60 210"  | 1.0
  ochre    | 16.0       | "#d9a878"      | "#efcda2"             | "90 140 240 70"  | 1.3
  rust     | 40.0       | "#b06f4d"      | "#8f543d"             | "300 80 40 170"  | 0.9
  sand     | 70.0       | "#e3c49c"      | "#c99a6e"             | "50 120 210 150" | 1.5
  brick    | 104.0      | "#9c5b45"      | "#bd7d57"             | "220 60 110 190" | 1.1
  tan      | 150.0      | "#cfa57e"      | "#e6c8a2"             | "130 200 280 90" | 1.7
  umber    | 200.0      | "#7c4739"      | "#9c5f45"             | "260 130 70 100" | 1.2
}

const planet_radius = 2400.0

// The sun's direction, counterclockwise from straight ahead. It goes round once in each orbit.
pub fn sun_angle(tick: Int) -> F64 { 0.9 + orbit.angle_at(tick) }

pub view Scenery(tick: Int) {
  <div class="scenery" aria-hidden="true">
    <svg class="stars" viewBox="0 0 1600 1000" preserveAspectRatio="xMidYMid slice">
      for i, star in stars key i {
        <circle cx={star.x} cy={star.y} r={star.radius} opacity={star.brightness}/>
      }
    </svg>
    <Planet tick={tick}/>
  </div>
}

view Planet(tick: Int) {
  live night = (0.25 - 0.3 * sun_angle(tick).sin()).clamp(0.0, 0.55)

  <svg class="planet" viewBox="-800 -50 1600 350" preserveAspectRatio="xMidYMin slice">
    <radialGradient id="haze">
      <stop offset="0.979" stop-color="#9fc8ff" stop-opacity="0.5"/>
      <stop offset="0.987" stop-color="#6f8fff" stop-opacity="0.12"/>
      <stop offset="1" stop-color="#6f8fff" stop-opacity="0"/>
    </radialGradient>
    <radialGradient id="depths">
      <stop offset="0.88" stop-color="#070a18" stop-opacity="0.8"/>
      <stop offset="1" stop-color="#070a18" stop-opacity="0"/>
    </radialGradient>
    <g transform="translate(0 {planet_radius})">
      <circle r={planet_radius + 50.0} fill="url(#haze)"/>
      for belt in Belt.all {
        <circle r={planet_radius - belt.depth} fill={belt.color}/>
        <circle
          class="streaks"
          r={planet_radius - belt.depth - 7.0 - belt.depth / 14.0}
          stroke={belt.streak_color}
          stroke-width={4.0 + belt.depth / 14.0}
          stroke-dasharray={belt.streaks}
          stroke-dashoffset={F64(tick) * belt.pace}
        />
      }
      <circle r={planet_radius} fill="url(#depths)"/>
      <circle r={planet_radius} fill="#0a0c24" opacity={@night}/>
    </g>
  </svg>
}
