// The drawing of a whole route. It's painted by attributes and not by a style sheet, so that it
// looks the same when it's saved as a file.
import ./camera { Camera, moved_to, turned_to }
import ./comets { letter }
import ./flight { Flight }
import ./mission { Firing, Mission }
import ./pieces { Probe, Rock }
import ./vector { Vector }
import ./words

// The room that's kept round the route, mostly for the words along the top and the bottom.
const margins = Vector { x: 30.0, y: 130.0 }
const most_stretch = 4.0

const leg_colors: List<Literal> = [
  "#7fdcf7", "#ff9ecb", "#7cf0b4", "#b9a2ff", "#ffa978", "#8fb0ff", "#e4f08a",
]

pub fn leg_color(leg: Int) -> Literal { leg_colors[leg % leg_colors.size] }

// A fragment that sways is drawn where the probe met it.
fn fragment_positions(flight: Flight) -> List<Vector> {
  var positions = flight.fragments.map(rock => rock.position)
  for sample in flight.samples {
    positions[sample.arrival.fragment] = sample.arrival.rock.position
  }

  positions
}

// Most routes are long and flat, so their heights are stretched as far as there's room for.
fn framing(mission: Mission, size: Vector) -> Camera {
  route = mission.route.map(point => point.position) + [mission.flight.probe.position]
  positions = route + fragment_positions(mission.flight)
  room = size - margins
  fitted = camera.around(positions, 150.0, room)
  height = positions.map(position => fitted.place(position).y.abs()).max() else 0.0
  Camera { ..fitted, stretch: (room.y / 2.0 / max(height, 1.0)).floor().clamp(1.0, most_stretch) }
}

pub view Chart(mission: Mission, size: Vector) {
  live flight = mission.flight
  live camera = framing(mission, size)

  <svg
    id="chart"
    viewBox="0 0 {size.x} {size.y}"
    role="img"
    aria-label="The route that the probe flew"
    font-family="Georgia, serif"
  >
    <pieces.Paints/>
    <rect width={size.x} height={size.y} rx="16" fill="#0b1028"/>
    <g transform={moved_to(size / 2.0)}>
      <path
        d="M {-size.x / 2.0} {@camera.place(Vector {}).y} h {size.x}"
        stroke="#ffffff"
        opacity="0.12"
      />
      for fragment, position in fragment_positions(@flight) key fragment {
        <Landmark
          fragment={fragment}
          place={@camera.place(position)}
          is_sampled={@flight.has_sampled(fragment)}
        />
      }
      <g fill="none" stroke-width="2.2" stroke-linecap="round" stroke-linejoin="round">
        for leg in 0..=@flight.samples.size {
          <polyline
            class="leg"
            points={@camera.points(mission.path_of(leg))}
            stroke={leg_color(leg)}
          />
        }
      </g>
      for i, firing in mission.firings key i { <Exhaust firing={firing} camera={@camera}/> }
      <g class="probe" transform="{moved_to(@camera.place(@flight.probe.position))} scale(0.7)">
        <Probe/>
      </g>
    </g>
    <Captions flight={@flight} camera={@camera} size={size}/>
  </svg>
}

view Landmark(fragment: Int, place: Vector, is_sampled: Bool) {
  <g class="landmark" transform={moved_to(place)} opacity={if is_sampled { 1.0 } else { 0.45 }}>
    <Rock fragment={fragment} radius={10.0}/>
    <text y="-20" fill="#eef1fb" font-size="16" text-anchor="middle">{letter(fragment)}</text>
  </g>
}

// A burn is drawn as its exhaust, which points away from the push and is longer for more fuel.
view Exhaust(firing: Firing, camera: Camera) {
  live length = 2.0 + 4.0 * F64(firing.timed.burn().cost()).sqrt()

  <path
    class="exhaust"
    d="M 0 -1.3 L {-@length} 0 L 0 1.3 Z"
    fill="#ffc861"
    transform="{moved_to(camera.place(firing.position))} {turned_to(firing.timed.burn().push())}"
  />
}

view Captions(flight: Flight, camera: Camera, size: Vector) {
  live kilometer = 1000.0 * camera.scale

  <g fill="#a5aecb" font-size="14">
    <text x="22" y="32" fill="#eef1fb" font-size="18">{flight.comet.title}</text>
    <text x={size.x - 22.0} y="32" text-anchor="end">
      "{flight.samples.size} of {flight.fragments.size} samples · {words.puffs(flight.fuel_used())} · {words.orbits(flight.tick)}"
    </text>
    <path
      class="ruler"
      d="M 22 {size.y - 22.0} h {@kilometer.to_fixed(1)}"
      stroke="#a5aecb"
      stroke-width="2"
    />
    <text x={30.0 + @kilometer} y={size.y - 17.0}>"1 km"</text>
    <text x={size.x / 2.0} y={size.y - 17.0} text-anchor="middle">
      if camera.stretch > 1.0 { "heights ×{camera.stretch.to_fixed(0)} · " }
      "planet ↓"
    </text>
  </g>
}
