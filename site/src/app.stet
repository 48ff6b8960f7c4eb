import ./cockpit { Cockpit }
import ./commands
import ./controls
import ./debrief { Debrief }
import ./game
import ./keeping
import ./record { Record }
import ./session { Session }
import ./title { Title }

// A session spends fuel only in `nudge`, `resume` and `tick`, and time only in `tick`. Every
// handler and task has to reach those by way of a thruster, the button that starts the clock, or
// the clock.
claim never uses Session.nudge except [game.nudge]
claim never uses Session.resume except [game.toggle_pause, Record.replay]
claim never uses Session.tick except [game.step, Record.replay]

// A replay flies a new session of its own, and is only for taking up the kept mission.
claim never uses Record.replay except [keeping.kept_session]

fn key_down(event: KeyEvent) {
  if game.phase != :flying { return }
  controls.key_down(event)
  commands.key_down(event)
}

view Page() {
  <main on.keydown={key_down(event)} on.keyup={controls.key_up(event)}>
    match game.phase {
      :choosing => <Title/>
      :flying => <Cockpit/>
      :ended => <Debrief/>
    }
  </main>
}
