import ./camera
import ./mission { Mission }
import ./scenery { Scenery }
import ./sky { Sky }
import ./vector { Vector }

var mission = Mission(:seed_pearls)

view Page() {
  <main>
    <Scenery tick={@mission.flight.tick}/>
    <div class="screen">
      <div class="stage">
        <Sky
          mission={@mission}
          camera={camera.whole_string(@mission.flight, Vector { x: 1280.0, y: 400.0 })}
        ></Sky>
      </div>
    </div>
  </main>
}
