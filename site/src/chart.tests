import test_tabs
import ./pilots { frugal_flight, launched }
import ./player { attribute_of, begin, fly_hop, place_of, points_of, text_of }

test "the drawing of a hop is the probe's real places, in the order that it had them"
    with test_tabs {
  tab = begin()
  tab.press("f")
  fly_hop(tab, 4)
  tab.click("End mission")

  // The same hop, with no Mission to record it: the launch, the burn, every eighth tick, the
  // arrival and the fragment.
  var flight = launched(-4)
  var places: List<Vector> = [flight.probe.position, flight.probe.position]
  while flight.samples.is_empty() {
    flight.coast()
    if flight.samples.first() is some(sample) {
      places.extend([sample.arrival.probe.position, flight.probe.position])
    } else if flight.tick % 8 == 0 {
      places.push(flight.probe.position)
    }
  }

  // B is at the origin, and A is 3 km behind it.
  origin = place_of(tab, ".landmark:nth-of-type(2)")
  scale = (origin.x - place_of(tab, ".landmark:nth-of-type(1)").x) / 3000.0
  expect text_of(tab, "#chart text").contains("heights ×4")

  drawn = points_of(tab, ".leg:first-child")
  expect drawn.size == places.size
  for i, place in places {
    expect (origin + Vector { x: place.x, y: -4.0 * place.y } * scale - drawn[i]).length() < 0.3
  }

  expect attribute_of(tab, ".exhaust", "transform")
    .starts_with("translate({drawn[0].coordinates()})")
}

test "a swaying fragment is drawn at the end of the leg that met it, though it has moved since" {
  mission = frugal_flight(:loose_strand)
  first = mission.flight.samples[0].arrival.fragment
  expect mission.path_of(0).last() != mission.flight.fragments[first].position

  for leg, sample in mission.flight.samples {
    expect mission.path_of(leg).last()
      == fragment_positions(mission.flight)[sample.arrival.fragment]
  }
}
