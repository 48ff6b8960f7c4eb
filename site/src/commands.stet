// The keyboard shortcuts, apart from the thrusters' own keys.
import widgets/shortcuts { Command }
import ./game
import ./pace

pub type Order = toggle_pause | clear_plan | toggle_fast | retry_hop

pub const commands: List<Command<Order>> = [
  Command { id: :toggle_pause, label: "Pause to plan, or fire and go", keys: "space" },
  Command { id: :clear_plan, label: "Clear the plan", keys: "escape" },
  Command { id: :toggle_fast, label: "Run {pace.fast_factor} times as fast", keys: "f" },
  Command { id: :retry_hop, label: "Retry this hop", keys: "r" },
]

var listener = shortcuts.Listener()

pub fn key_down(event: KeyEvent) {
  order = @listener.press(event, commands) else return
  if event.repeat { return }

  match order {
    :toggle_pause => game.toggle_pause()
    :clear_plan => game.clear_plan()
    :toggle_fast => game.toggle_fast()
    :retry_hop => game.retry_hop()
  }
}
