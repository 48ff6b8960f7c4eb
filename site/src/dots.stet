// The dotted forecast. Its dots are evenly spaced in time, so they bunch up where the probe is
// slow.
import ./camera { Camera }
import ./forecast { Forecast, horizon }
import ./vector { Vector }

const ticks_per_dot = 30

data Dot { key tick: Int, place: Vector, opacity: F64 }

// Each dot belongs to a fixed tick, so it stays still while the probe flies up to it.
fn dots(forecast: Forecast, camera: Camera) -> List<Dot> {
  first = ticks_per_dot - forecast.start_tick % ticks_per_dot
  var found = List<Dot>()
  for ahead in first..forecast.path.size by ticks_per_dot {
    opacity = 1.0 - 0.55 * F64(ahead) / F64(horizon)
    found.push(Dot {
      tick: forecast.start_tick + ahead,
      place: camera.place(forecast.path[ahead]),
      opacity,
    })
  }

  found
}

pub view Dots(forecast: Forecast, camera: Camera, is_planned: Bool = false) {
  <g class="forecast" class.planned={is_planned}>
    for dot in dots(forecast, camera) {
      <circle
        cx={dot.place.x.to_fixed(1)}
        cy={dot.place.y.to_fixed(1)}
        r="2"
        opacity={dot.opacity.to_fixed(1)}
      />
    }
  </g>
}
