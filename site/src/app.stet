import ./cockpit { Cockpit }
import ./commands
import ./controls
import ./debrief { Debrief }
import ./game
import ./title { Title }

fn key_down(event: KeyEvent) {
  if game.phase != :flying { return }
  controls.key_down(event)
  commands.key_down(event)
}

view Page() {
  <main on.keydown={key_down(event)} on.keyup={controls.key_up(event)}>
    match game.phase {
      :choosing => <Title/>
      :flying => <Cockpit/>
      :ended => <Debrief/>
    }
  </main>
}
