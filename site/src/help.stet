// How to fly, with a picture of what each thruster does.
import widgets/dialog
import widgets/shortcuts
import ./camera { moved_to }
import ./commands
import ./flight { docking_distance, docking_speed }
import ./orbit { Body }
import ./pieces { Probe }
import ./thruster { Thruster }
import ./vector { Vector }
import ./words

table effect(thruster: Thruster) -> Str {
  :forward => "climbs to a slower orbit, and falls behind."
  :back    => "drops to a faster orbit, and pulls ahead."
  :up      => "loops out behind, and comes home."
  :down    => "loops out ahead, and comes home."
}

// One orbit after a puff from rest, worked out by the game's own law of motion.
fn path_after(thruster: Thruster) -> List<Vector> {
  var body = Body { velocity: thruster.puff().push() * 10.0 }
  var path = List<Vector>()
  for tick in 0..=orbit.ticks_per_orbit {
    if tick % 20 == 0 { path.push(body.position) }
    body = body.drifted()
  }

  path
}

pub view Help(on.close) {
  <dialog.Dialog class="help" aria-label="How to fly" on.close={on.close()}>
    <h2 tabindex="-1" autofocus>"How to fly"</h2>
    <p>
      "You're watching from the comet's middle fragment, with the planet below. To take a sample, get within "
      <b>{words.distance(docking_distance)}</b>
      " of a fragment, at no more than "
      <b>{words.speed(docking_speed)}</b>
      " beside it. Coasting is free, and the fuel that you keep is your score. A slow hop costs less than a quick one, but the battery won't last for ever."
    </p>
    <div class="effects">
      for thruster in Thruster.all { <Effect thruster={thruster}/> }
    </div>
    <p>
      "The arrow keys, or W, A, S and D, each fire one puff. The dots show where you'll go in the next three orbits. While the clock is stopped, puffs only go into the selected burn of a plan, which costs nothing until it fires. You can also drag across the sky to plan."
    </p>
    <p>
      <b>"Earlier"</b>
      " and "
      <b>"Later"</b>
      " move that burn in time. "
      <b>"Add burn"</b>
      " puts another at the marked pass, where you'd brake, or else just after the last. Choose a burn in the list to change it, "
      <b>"Remove"</b>
      " to drop it, or "
      <b>"Clear"</b>
      " to drop them all."
    </p>
    <p>
      "Start the clock, and each burn fires by itself when its time comes. A puff is refused if the tank couldn't then pay for the whole plan. A docking drops the burns that are still waiting, at no cost, so one that the dots don't reach “won't fire”."
    </p>
    <p>
      <b>"Retry hop"</b>
      " is free. It goes back to your last docking, or the launch, and gives you the hop's burns back as the plan: those that you've fired, by hand too, and any that are still planned. Each keeps its time and its puffs. A plan only goes three orbits ahead, so any later burn is left out."
    </p>
    <p>
      "The clock slows while the advice says “Brake now”. If you need longer, stop the clock in the ring and plan the whole brake."
    </p>
    <shortcuts.Sheet commands={commands.commands}/>
    <button class="primary" on.click={on.close()}>"Got it"</button>
  </dialog.Dialog>
}

view Effect(thruster: Thruster) {
  live path = path_after(thruster)
  live camera = camera.around(@path, 0.0, Vector { x: 290.0, y: 120.0 })

  <figure>
    <svg viewBox="-140 -42 280 84" aria-hidden="true">
      <path class="level" d="M -140 {@camera.place(Vector {}).y} h 280"/>
      <polyline class="path-{thruster.name}" points={@camera.points(@path)}/>
      <g transform={moved_to(@camera.place(Vector {}))}><Probe/></g>
    </svg>
    <figcaption><b>"{thruster.label} {thruster.arrow}"</b>" {effect(thruster)}"</figcaption>
  </figure>
}
