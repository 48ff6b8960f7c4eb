// The keyboard shortcuts, apart from the thrusters' own keys.
import widgets/shortcuts { Command }
import ./controls
import ./game
import ./pace
import ./viewport

pub type Order =
  | toggle_pause
  | earlier
  | later
  | add_burn
  | clear_plan
  | toggle_fast
  | retry_hop
  | toggle_close_up
  | open_help

pub const commands: List<Command<Order>> = [
  Command { id: :toggle_pause, label: "Pause to plan, or fire and go", keys: "space" },
  Command { id: :earlier, label: "Move the burn earlier", keys: "," },
  Command { id: :later, label: "Move the burn later", keys: "." },
  Command { id: :add_burn, label: "Add a burn to the plan", keys: "n" },
  Command { id: :clear_plan, label: "Clear the plan", keys: "escape" },
  Command { id: :toggle_fast, label: "Run {pace.fast_factor} times as fast", keys: "f" },
  Command { id: :retry_hop, label: "Retry this hop, with its burns", keys: "r" },
  Command { id: :toggle_close_up, label: "Close-up, or the whole string", keys: "z" },
  Command { id: :open_help, label: "How to fly", keys: "?" },
]

var listener = shortcuts.Listener()

pub var is_help_open = false

pub fn open_help() {
  game.pause()
  @is_help_open = true
}

pub fn close_help() { @is_help_open = false }

pub fn key_down(event: KeyEvent) {
  order = @listener.press(event, commands) else return
  if event.repeat { return }

  match order {
    :toggle_pause => game.toggle_pause()
    :earlier => controls.press(:earlier, :key(event.code))
    :later => controls.press(:later, :key(event.code))
    :add_burn => game.add_burn()
    :clear_plan => game.clear_plan()
    :toggle_fast => game.toggle_fast()
    :retry_hop => game.retry_hop()
    :toggle_close_up => viewport.toggle_close_up()
    :open_help => open_help()
  }
}
