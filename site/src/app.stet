import ./cockpit { Cockpit }
import ./commands
import ./controls
import ./game
import ./scenery { Scenery }

view Page() {
  <main
    on.keydown={
      controls.key_down(event)
      commands.key_down(event)
    }
    on.keyup={controls.key_up(event)}
  >
    <Scenery tick={game.flight.tick}/>
    <Cockpit/>
  </main>
}
