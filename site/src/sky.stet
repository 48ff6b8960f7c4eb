// The main picture: the comet, the probe, where it has been and where it's going.
import ./camera { Camera, moved_to }
import ./comets
import ./craft { Craft }
import ./flight { Flight, docking_distance }
import ./mission { Mission }
import ./pieces { Rock, Tail }
import ./scenery
import ./vector { Vector }

// The children are drawn over the fragments and under the probe, with the origin in the middle.
pub view Sky(mission: Mission, camera: Camera, children: view()) {
  live flight = mission.flight

  <svg class="sky" role="img" aria-label="The probe and the comet, with the planet below">
    <pieces.Paints/>
    <svg x="50%" y="50%" overflow="visible">
      <line
        class="string"
        x1="-4000"
        x2="4000"
        transform="translate(0 {camera.place(Vector {}).y})"
      />
      for leg in 0..=@flight.samples.size {
        <polyline
          class="trail"
          class.earlier={leg < @flight.samples.size}
          points={camera.points(mission.path_of(leg))}
        />
      }
      for fragment in 0..@flight.fragments.size {
        <Fragment flight={@flight} fragment={fragment} camera={camera}/>
      }
      children()
      <Craft mission={mission} camera={camera}/>
    </svg>
  </svg>
}

view Fragment(flight: Flight, fragment: Int, camera: Camera) {
  live ring = docking_distance * camera.scale
  live radius = (@ring * 0.42).clamp(4.0, 16.0)

  <g
    class="fragment"
    data-fragment={comets.letter(fragment)}
    class.sampled={flight.has_sampled(fragment)}
    transform={moved_to(camera.place(flight.fragments[fragment].position))}
  >
    <Tail radius={@radius} sun_angle={scenery.sun_angle(flight.tick)}/>
    <Rock fragment={fragment} radius={@radius}/>
    <circle class="ring" r={@ring}/>
    <text y={-max(@ring, 10.0) - 9.0}>{comets.letter(fragment)}</text>
  </g>
}
