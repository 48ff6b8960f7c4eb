// The orbit as it would look from far away, which shows why a higher probe falls behind.
import ./forecast { Forecast }
import ./orbit { Body, ticks_per_orbit }
import ./vector { Vector }
import ./words

const comet_radius = 44.0

// At their true size the differences would be invisible, so these stretch them.
const pixels_a_meter = 0.014
const radians_a_meter = 0.00005

// The comet goes clockwise, starting from the top.
fn from_afar(position: Vector, tick: Int) -> Vector {
  radius = comet_radius + (position.y * pixels_a_meter).clamp(-22.0, 16.0)
  angle = orbit.angle_at(tick) + position.x * radians_a_meter
  Vector { x: angle.sin(), y: -angle.cos() } * radius
}

fn next_lap(forecast: Forecast) -> Text {
  var points = List<Text>()
  for ahead in 0..min(forecast.path.size, ticks_per_orbit + 1) by 30 {
    points.push(from_afar(forecast.path[ahead], forecast.start_tick + ahead).coordinates())
  }

  points.join(" ")
}

fn describe(probe: Body) -> (Text, Text) {
  height = words.distance(probe.mean_height().abs())
  gain = words.distance(probe.gain_per_orbit().abs())
  if probe.mean_height().abs() < 0.5 { return ("Level", "Keeps pace with the comet") }
  if probe.mean_height() > 0.0 {
    return ("{height} higher", "Slower: loses {gain} each orbit")
  }

  ("{height} lower", "Faster: gains {gain} each orbit")
}

// `probe` is as it will be after its last burn.
pub view OrbitPanel(probe: Body, forecast: Forecast, is_planned: Bool) {
  live comet = from_afar(Vector {}, forecast.start_tick)
  live here = from_afar(forecast.path[0], forecast.start_tick)
  live description = describe(probe)

  <div class="orbit" class.planned={is_planned}>
    <svg
      viewBox="-62 -62 124 124"
      role="img"
      aria-label="The orbit from far away, with its height exaggerated"
    >
      <circle r="17" fill="#d9a878"/>
      <circle r="11" fill="none" stroke="#b06f4d" stroke-width="5"/>
      <circle r="4" fill="#e3c49c"/>
      <circle class="track" r={comet_radius}/>
      <polyline points={next_lap(forecast)}/>
      <circle class="comet" cx={@comet.x} cy={@comet.y} r="3.5"/>
      <circle class="here" cx={@here.x} cy={@here.y} r="3"/>
    </svg>
    <dl>
      <dt>
        if is_planned { "Planned orbit" } else { "Your orbit" }
      </dt>
      <dd class="height">{@description.0}</dd>
      <dd>{@description.1}</dd>
    </dl>
  </div>
}
