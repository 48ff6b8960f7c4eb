// The first screen, where a comet is chosen.
import ./camera
import ./comets { Comet }
import ./dots { Dots }
import ./forecast { Forecast }
import ./game
import ./keeping
import ./scenery { Scenery }
import ./score
import ./sky { Sky }
import ./tour
import ./viewport

const tour_tick_ms = 6.0

table invitation(comet: Comet) -> Str {
  :seed_pearls  => "Start here, with time to spare."
  :necklace     => "Uneven gaps, and less time for each."
  :loose_strand => "These fragments won't keep still."
}

pub view Title() {
  var shown = tour.start()
  live camera = camera.whole_string(@shown.flight, viewport.room)

  task play_tour {
    if Window.matches_media("(prefers-reduced-motion: reduce)") {
      while @shown.flight.samples.size < 3 { tour.advance(edit @shown) }
      return
    }

    loop {
      @shown = tour.start()
      start = await Window.next_frame()
      while @shown.flight.ending() is none {
        due = ((await Window.next_frame()) - start) / tour_tick_ms
        while F64(@shown.flight.tick) < due and @shown.flight.ending() is none {
          tour.advance(edit @shown)
        }
      }

      await sleep(3s)
    }
  }

  <Scenery tick={@shown.flight.tick / 4}/>
  <div class="screen">
    <hgroup>
      <h1><small>"Visiting the "</small>"String of Pearls"</h1>
      <p>
        "A comet has broken up around a giant planet. Dock your probe gently with every piece, in an orbit where "
        <em>"speeding up makes you fall behind."</em>
      </p>
    </hgroup>
    <div class="stage">
      <Sky mission={@shown} camera={@camera}>
        <Dots forecast={Forecast(@shown.flight)} camera={@camera}/>
      </Sky>
    </div>
    <nav aria-label="Comets">
      for comet in Comet.all { <CometCard comet={comet}/> }
    </nav>
  </div>
}

view CometCard(comet: Comet) {
  live count = comet.fragments().size

  <button class="panel plain" aria-label="Fly to {comet.title}" on.click={game.launch(comet)}>
    <span class="beads">
      for _ in 0..@count { <i></i> }
    </span>
    <strong>{comet.title}</strong>
    <span>{invitation(comet)}</span>
    <span class="best">
      if keeping.best(comet) is some(puffs) {
        medal = score.medal_for(puffs, comet.par)
        <span class="medal medal-{medal.name}"></span>
        "{medal.title} · best score {comet.fuel - puffs}"
      } else {
        "Visit {@count} fragments →"
      }
    </span>
  </button>
}
