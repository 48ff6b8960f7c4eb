// Marks each burn of the plan at its place on the dots.
import ./aiming { PlanArrow }
import ./camera { Camera, moved_to }
import ./flight { Burn }
import ./forecast { Forecast }
import ./plan { Plan }

pub view BurnMarks(plan: Plan, forecast: Forecast, camera: Camera) {
  for at, timed in plan.burns key at {
    if not forecast.reaches(timed.tick) { continue }
    place = camera.place(forecast.path[timed.tick - forecast.start_tick])
    <circle
      class="burn-mark"
      class.selected={plan.selected == at}
      r={if plan.selected == at { 12 } else { 7 }}
      transform={moved_to(place)}
    />
    if timed.burn() != Burn {} { <PlanArrow plan={timed.burn()} from={place}/> }
  }
}
