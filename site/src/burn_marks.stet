// Marks each burn of the plan at its place on the dots.
import ./camera { Camera, moved_to, turned_to }
import ./flight { Burn }
import ./forecast { Forecast }
import ./plan { Plan }
import ./vector { Vector }

pub view BurnMarks(plan: Plan, forecast: Forecast, camera: Camera) {
  for at, timed in plan.burns key at {
    if not forecast.reaches(timed.tick) { continue }
    place = camera.place(forecast.path[timed.tick - forecast.start_tick])
    <circle
      class="burn-mark"
      class.selected={plan.selected == at}
      r={if plan.selected == at { 12 } else { 7 }}
      transform={moved_to(place)}
    />
    if timed.burn() != Burn {} { <BurnArrow burn={timed.burn()} from={place}/> }
  }
}

view BurnArrow(burn: Burn, from: Vector) {
  live tip = 20.0 + 90.0 * burn.push().length().sqrt()

  <path
    class="plan-arrow"
    d="M 16 0 H {@tip} m -6 -5 l 6 5 l -6 5"
    transform="{moved_to(from)} {turned_to(burn.push())}"
  />
}
