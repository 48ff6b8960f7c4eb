// The keys and buttons that work the thrusters. A press is one puff, and holding it repeats.
import icons { Icon }
import ./commands
import ./game
import ./thruster { Thruster }

const repeat_delay = 300ms
const repeat_interval = 100ms

// Each has the place of the key that holds it, or none for a button. It isn't the key's letter,
// since that can change before the key is let go.
var held = Map<Thruster, Text?>()

fn press(thruster: Thruster, key: Text? = none) {
  if @held.has(thruster) { return }
  @held[thruster] = key
  game.nudge(thruster)
}

fn release(thruster: Thruster) { @held.swap_remove(thruster) }

task repeat_held {
  run while not @held.is_empty()
  restart on @held

  await sleep(repeat_delay)
  loop {
    for thruster, _ in @held { game.nudge(thruster) }
    await sleep(repeat_interval)
  }
}

// A key that's still held when the clock stops, as it does on docking, or when the help opens,
// mustn't go on to fill a plan.
task release_on_stopping {
  restart on game.is_paused, game.phase, commands.is_help_open

  @held.clear()
}

// A key that's let go in another window is never reported.
task release_on_leaving {
  loop {
    await Window.wait_for(["blur"])
    @held.clear()
  }
}

// A key does what the help says of its letter, wherever the keyboard has it. Any other key goes by
// its place, so that W, A, S and D have stand-ins in every layout.
pub fn thruster_for(event: KeyEvent) -> Thruster? {
  if event.ctrl or event.meta or event.alt { return none }
  letter = event.key.lower_ascii()
  if commands.commands.any(command => command.keys == letter) { return none }
  thruster.for_letter(letter) else thruster.for_place(event.code)
}

pub fn key_down(event: KeyEvent) {
  // A Mac doesn't report a key that's let go while Command is down.
  if event.meta { @held.clear() }

  pressed = thruster_for(event) else return
  event.prevent_default()
  if not event.repeat { press(pressed, key: event.code) }
}

pub fn key_up(event: KeyEvent) { @held.retain((_, key) => key != event.code) }

table icon(thruster: Thruster) -> icons.Drawing {
  :forward => icons.arrow_right
  :back    => icons.arrow_left
  :up      => icons.arrow_up
  :down    => icons.arrow_down
}

pub view Pad() {
  <div class="pad" role="group" aria-label="Thrusters">
    for thruster in Thruster.all {
      <button
        class="thruster-{thruster.name}"
        aria-label={thruster.label}
        class.advised={game.advice?.brake_with() == thruster}
        class.held={@held.has(thruster)}
        on.pointerdown={if event.button == 0 { press(thruster) }}
        on.pointerup={release(thruster)}
        on.pointerleave={release(thruster)}
        on.pointercancel={release(thruster)}
        on.contextmenu.prevent={}
        // A click that no pointer made comes from the keyboard or a screen reader.
        on.click={if event.click_count == 0 { game.nudge(thruster) }}
      >
        <Icon name={icon(thruster)}/>
        {thruster.label}
        if thruster.share_of(game.selected_burn) > 0 {
          <b class="count">{thruster.share_of(game.selected_burn)}</b>
        }
      </button>
    }
  </div>
}
