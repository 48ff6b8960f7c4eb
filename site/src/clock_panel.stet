// The buttons that start and stop the clock.
import icons { Icon }
import ./game
import ./pace
import ./words

pub view ClockPanel() {
  live will_fire = game.is_paused and game.has_plan
  live puffs_now = game.flight.fuel - game.planned_flight.fuel

  <div class="clock">
    <button
      class="go"
      class.primary={not @will_fire}
      class.planned={@will_fire}
      on.click={game.toggle_pause()}
    >
      if @will_fire {
        <Icon name={icons.flame}/>
        if @puffs_now > 0 { "Fire {words.puffs(@puffs_now)}" } else { "Fire as planned" }
      } else if game.is_paused {
        <Icon name={icons.play}/>
        "Coast"
      } else {
        <Icon name={icons.pause}/>
        "Pause and plan"
      }
    </button>
    <button aria-pressed={game.is_fast} on.click={game.toggle_fast()}>
      <Icon name={icons.fast_forward}/>
      "Fast ×{pace.fast_factor}"
    </button>
    <button disabled={not game.can_clear} on.click={game.clear_plan()}>
      <Icon name={icons.eraser}/>
      "Clear"
    </button>
    <button disabled={not game.can_retry} on.click={game.retry_hop()}>
      <Icon name={icons.undo_2}/>
      "Retry hop"
    </button>
  </div>
}
