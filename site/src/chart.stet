// The drawing of a whole route. It's painted by attributes and not by a style sheet, so that it
// looks the same when it's saved as a file.
import ./camera { Camera, moved_to, turned_to }
import ./comets { letter }
import ./flight { Flight, docking_distance }
import ./mission { Firing, Mission }
import ./pieces { Probe, Rock }
import ./vector { Vector }
import ./words

// The room that's kept round the route, mostly for the words along the top and the bottom.
const margins = Vector { x: 30.0, y: 90.0 }

const leg_colors: List<Literal> = [
  "#7fdcf7", "#ff9ecb", "#7cf0b4", "#b9a2ff", "#ffa978", "#8fb0ff", "#e4f08a",
]

pub fn leg_color(leg: Int) -> Literal { leg_colors[leg % leg_colors.size] }

// A fragment that sways is drawn where the probe met it.
fn fragment_positions(flight: Flight) -> List<Vector> {
  var positions = flight.fragments.map(rock => rock.position)
  for sample in flight.samples {
    positions[sample.arrival.fragment] = sample.arrival.rock.position
  }

  positions
}

fn framing(mission: Mission, size: Vector) -> Camera {
  route = mission.route.map(point => point.position) + [mission.flight.probe.position]
  camera.around(route + fragment_positions(mission.flight), docking_distance, size - margins)
}

pub view Chart(mission: Mission, size: Vector) {
  live flight = mission.flight
  live camera = framing(mission, size)

  <svg
    id="chart"
    viewBox="0 0 {size.x} {size.y}"
    role="img"
    aria-label="The route that the probe flew"
    font-family="Georgia, serif"
  >
    <pieces.Paints/>
    <rect width={size.x} height={size.y} rx="16" fill="#0b1028"/>
    <g transform={moved_to(size / 2.0)}>
      <path
        d="M {-size.x / 2.0} {@camera.place(Vector {}).y} h {size.x}"
        stroke="#ffffff"
        opacity="0.12"
      />
      for fragment, position in fragment_positions(@flight) key fragment {
        <Landmark
          fragment={fragment}
          place={@camera.place(position)}
          ring={docking_distance * @camera.scale}
          is_sampled={@flight.has_sampled(fragment)}
        />
      }
      <g fill="none" stroke-width="2.2" stroke-linecap="round" stroke-linejoin="round">
        for leg in 0..=@flight.samples.size {
          <polyline
            class="leg"
            points={@camera.points(mission.path_of(leg))}
            stroke={leg_color(leg)}
          />
        }
      </g>
      for i, firing in mission.firings key i { <Exhaust firing={firing} camera={@camera}/> }
      <g class="probe" transform="{moved_to(@camera.place(@flight.probe.position))} scale(0.7)">
        <Probe/>
      </g>
    </g>
    <Captions flight={@flight} scale={@camera.scale} size={size}/>
  </svg>
}

view Landmark(fragment: Int, place: Vector, ring: F64, is_sampled: Bool) {
  <g class="landmark" transform={moved_to(place)} opacity={if is_sampled { 1.0 } else { 0.45 }}>
    <Rock fragment={fragment} radius={(ring * 0.4).clamp(4.0, 12.0)}/>
    <circle r={ring} fill="none" stroke="#dfe6ff" stroke-dasharray="3 4" opacity="0.4"/>
    <text y={-ring - 8.0} fill="#eef1fb" font-size="15" text-anchor="middle">
      {letter(fragment)}
    </text>
  </g>
}

// A burn is drawn as its exhaust, which points away from the push and is longer for more fuel.
view Exhaust(firing: Firing, camera: Camera) {
  live length = 4.0 + 3.0 * F64(firing.burn.cost()).sqrt()

  <path
    class="exhaust"
    d="M 0 -2.4 L {-@length} 0 L 0 2.4 A 2.4 2.4 0 0 0 0 -2.4"
    fill="#ffc861"
    transform="{moved_to(camera.place(firing.position))} {turned_to(firing.burn.push())}"
  />
}

view Captions(flight: Flight, scale: F64, size: Vector) {
  <g fill="#a5aecb" font-size="14">
    <text x="22" y="32" fill="#eef1fb" font-size="18">{flight.comet.title}</text>
    <text x={size.x - 22.0} y="32" text-anchor="end">
      "{flight.samples.size} of {flight.fragments.size} samples · {words.puffs(flight.fuel_used())} · {words.orbits(flight.tick)}"
    </text>
    <path
      class="ruler"
      d="M 22 {size.y - 22.0} h {(1000.0 * scale).to_fixed(1)}"
      stroke="#a5aecb"
      stroke-width="2"
    />
    <text x={30.0 + 1000.0 * scale} y={size.y - 17.0}>"1 km"</text>
    <text x={size.x / 2.0} y={size.y - 17.0} text-anchor="middle">"↓ planet · ahead →"</text>
  </g>
}
