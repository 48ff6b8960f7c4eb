// The buttons that start and stop the clock.
import icons { Icon }
import ./game
import ./pace
import ./words

pub view ClockPanel() {
  <div class="clock">
    <button
      class="go"
      class.primary={not game.has_plan}
      class.planned={game.has_plan}
      on.click={game.toggle_pause()}
    >
      if game.has_plan {
        <Icon name={icons.flame}/>
        "Fire {words.puffs(game.flight.fuel - game.planned_flight.fuel)}"
      } else if game.is_paused {
        <Icon name={icons.play}/>
        "Coast"
      } else {
        <Icon name={icons.pause}/>
        "Pause and plan"
      }
    </button>
    <button aria-pressed={game.is_fast} on.click={game.toggle_fast()}>
      <Icon name={icons.fast_forward}/>
      "Fast ×{pace.fast_factor}"
    </button>
    <button disabled={not game.has_plan} on.click={game.clear_plan()}>
      <Icon name={icons.eraser}/>
      "Clear"
    </button>
    <button disabled={not game.can_retry} on.click={game.retry_hop()}>
      <Icon name={icons.undo_2}/>
      "Retry hop"
    </button>
  </div>
}
