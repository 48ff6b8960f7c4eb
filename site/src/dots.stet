// The dotted forecast. Its dots are evenly spaced in time, so they bunch up where the probe is
// slow.
import ./camera { Camera }
import ./forecast { Forecast, horizon }
import ./vector { Vector }

data Dot { key tick: Int, place: Vector, opacity: F64 }

// A smaller picture gets fewer dots, or they would run together into a line.
fn ticks_per_dot(camera: Camera) -> Int {
  if camera.scale >= 0.05 { 40 } else { 80 }
}

// Each dot belongs to a fixed tick, so it stays still while the probe flies up to it.
fn dots(forecast: Forecast, camera: Camera) -> List<Dot> {
  stride = ticks_per_dot(camera)
  first = stride - forecast.start_tick % stride
  var found = List<Dot>()
  for ahead in first..forecast.path.size by stride {
    opacity = 1.0 - 0.55 * F64(ahead) / F64(horizon)
    found.push(Dot {
      tick: forecast.start_tick + ahead,
      place: camera.place(forecast.path[ahead]),
      opacity,
    })
  }

  found
}

pub view Dots(forecast: Forecast, camera: Camera, is_planned: Bool = false) {
  <g class="forecast" class.planned={is_planned}>
    for dot in dots(forecast, camera) {
      <circle
        cx={dot.place.x.to_fixed(1)}
        cy={dot.place.y.to_fixed(1)}
        r="1.8"
        opacity={dot.opacity.to_fixed(1)}
      />
    }
  </g>
}
