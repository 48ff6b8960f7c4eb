// The screen that ends a mission, with its score and its route.
import browser
import icons { Icon }
import extra/zoomable { Zoomable }
import ./chart { Chart }
import ./comets { Comet }
import ./flight { Ending, Flight }
import ./game
import ./log_table { LogTable }
import ./scenery { Scenery }
import ./score
import ./vector { Vector }
import ./viewport
import ./words

// A mission can end while the player is still tapping a thruster, and the choices may come up under
// that finger. So they wait this long.
const settling_time = 1s

table headline(ending: Ending?) -> Str {
  some(:complete)     => "Every pearl visited"
  some(:out_of_time)  => "The battery ran out"
  some(:out_of_range) => "The probe drifted out of radio range"
  none                => "Mission ended early"
}

fn working(flight: Flight) -> Text {
  left = "{flight.fuel} of {words.puffs(flight.comet.fuel)} left"
  if flight.ending() == :complete { return left }
  "{left}, times {flight.samples.size} of {flight.fragments.size} samples"
}

fn save_chart() {
  chart = document.query_selector("#chart") else return
  drawing = XMLSerializer().serialize_to_string(chart)
  Files.download(File([drawing], "{game.flight.comet.name}_route.svg"))
}

pub view Debrief() {
  live chart_size = Vector { x: if viewport.is_narrow { 520.0 } else { 1000.0 }, y: 320.0 }

  <Scenery tick={0}/>
  <div class="screen debrief">
    // The focus goes here and not to a button, since the player may still be pressing keys.
    <h1 tabindex="-1" autofocus>{headline(game.flight.ending())}</h1>
    <Zoomable label="The route"><Chart mission={game.mission} size={@chart_size}/></Zoomable>
    <div class="results">
      <div class="panel"><Score flight={game.flight}/> <Choices/></div>
      <div class="panel log"><LogTable flight={game.flight}/></div>
    </div>
  </div>
}

view Score(flight: Flight) {
  <dl class="score">
    <dt>
      "Fuel score " if game.is_new_best { <span class="badge success">"New best"</span> }
    </dt>
    <dd class="points">{score.fuel_score(flight)}</dd>
    <dd class="working">{working(flight)}</dd>
    <dd class="award">
      if score.medal(flight) is some(medal) {
        <strong><span class="medal medal-{medal.name}"></span>{medal.title}</strong>
      }
      "Gold takes every sample for {words.puffs(flight.comet.par)} or fewer."
    </dd>
  </dl>
}

view Choices() {
  live next = Comet.all.get(Int(game.flight.comet) + 1)
  var is_settling = game.flight.ending() is not none

  task settle {
    await sleep(settling_time)
    @is_settling = false
  }

  <fieldset class="choices" aria-label="What next" disabled={@is_settling}>
    if game.flight.ending() == :complete and @next is some(comet) {
      <button class="primary" on.click={game.launch(comet)}>
        "On to {comet.title}"<Icon name={icons.arrow_right}/>
      </button>
    }
    <button on.click={game.launch(game.flight.comet)}>
      <Icon name={icons.rotate_ccw}/>"Fly again"
    </button>
    <button on.click={game.retry_hop()}><Icon name={icons.undo_2}/>"Retry last hop"</button>
    <button on.click={save_chart()}><Icon name={icons.download}/>"Save the drawing"</button>
    <button on.click={game.choose_comet()}><Icon name={icons.orbit}/>"All comets"</button>
  </fieldset>
}
