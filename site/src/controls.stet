// The keys and buttons that work the thrusters and move a burn in time. A press is one puff or one
// step, and holding it repeats.
import icons { Icon }
import ./commands
import ./game
import ./plan
import ./thruster { Thruster }

pub type Control = thrust(Thruster) | earlier | later

const repeat_delay = 300ms
const repeat_interval = 100ms

// A key is known by its place and not its letter, since that can change before the key is let go.
pub type Holder = key(code: Text) | pointer(id: Int)

var held = Map<Control, Holder>()

fn work(control: Control) {
  match control {
    :thrust(thruster) => game.nudge(thruster)
    :earlier => game.shift_burn(-plan.step)
    :later => game.shift_burn(plan.step)
  }
}

pub fn press(control: Control, holder: Holder) {
  if @held.has(control) { return }
  @held[control] = holder
  work(control)
}

fn release(holder: Holder) { @held.retain((_, other) => other != holder) }

task repeat_held {
  run while not @held.is_empty()
  restart on @held

  await sleep(repeat_delay)
  loop {
    for control, _ in @held { work(control) }
    await sleep(repeat_interval)
  }
}

// A key that's still held when the clock stops, as it does on docking, or when the help opens,
// mustn't go on to fill a plan.
task release_on_stopping {
  restart on game.is_paused, game.phase, commands.is_help_open

  @held.clear()
}

// A key that's let go in another window is never reported.
task release_on_leaving {
  loop {
    await Window.wait_for(["blur"])
    @held.clear()
  }
}

// A key does what the help says of its letter, wherever the keyboard has it. Any other key goes by
// its place, so that W, A, S and D have stand-ins in every layout.
pub fn thruster_for(event: KeyEvent) -> Thruster? {
  if event.ctrl or event.meta or event.alt { return none }
  letter = event.key.lower_ascii()
  if commands.commands.any(command => command.keys == letter) { return none }
  thruster.for_letter(letter) else thruster.for_place(event.code)
}

pub fn key_down(event: KeyEvent) {
  // A Mac doesn't report a key that's let go while Command is down.
  if event.meta { @held.clear() }

  pressed = thruster_for(event) else return
  event.prevent_default()
  if not event.repeat { press(:thrust(pressed), :key(event.code)) }
}

pub fn key_up(event: KeyEvent) { release(:key(event.code)) }

table icon(thruster: Thruster) -> icons.Drawing {
  :forward => icons.arrow_right
  :back    => icons.arrow_left
  :up      => icons.arrow_up
  :down    => icons.arrow_down
}

pub view Pad() {
  <div class="pad" role="group" aria-label="Thrusters and timing">
    for thruster in Thruster.all {
      <HeldButton
        control={:thrust(thruster)}
        class="thruster-{thruster.name}"
        aria-label={thruster.label}
        class.advised={game.advice?.brake_with() == thruster}
      >
        <Icon name={icon(thruster)}/>
        {thruster.label}
        if thruster.share_of(game.selected_burn) > 0 {
          <b class="count">{thruster.share_of(game.selected_burn)}</b>
        }
      </HeldButton>
    }
    <HeldButton control={:earlier} class="ghost timing earlier" disabled={not game.is_paused}>
      <Icon name={icons.history}/>
      "Earlier"
    </HeldButton>
    <HeldButton control={:later} class="ghost timing later" disabled={not game.is_paused}>
      <Icon name={icons.clock_plus}/>
      "Later"
    </HeldButton>
  </div>
}

fn is_inside(event: PointerEvent) -> Bool {
  0.0 <= event.x <= event.width and 0.0 <= event.y <= event.height
}

view HeldButton(control: Control, children: view(), ...button) {
  <button
    class.held={@held.has(control)}
    on.pointerdown={if event.button == 0 { press(control, :pointer(event.id)) }}
    // A pointer that's down stays with this button wherever it goes, so there's no pointerleave.
    on.pointermove={if not is_inside(event) { release(:pointer(event.id)) }}
    on.pointerup={release(:pointer(event.id))}
    on.pointercancel={release(:pointer(event.id))}
    on.contextmenu.prevent={}
    // A click that no pointer made comes from the keyboard or a screen reader.
    on.click={if event.click_count == 0 { work(control) }}
    ...
  >
    children()
  </button>
}
