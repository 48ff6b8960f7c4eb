// The plan as a list, with the buttons that add to it and take from it.
import icons { Icon }
import ./game
import ./words

pub view PlanPanel() {
  // The list scrolls sideways once it's longer than the panel.
  task show_selected {
    restart on game.plan

    at = game.plan.selected else return
    await next_draw()
    Window.scroll_into_view("burn-{at}")
  }

  <div class="plan">
    <ol aria-label="Plan">
      for at, timed in game.plan.burns key at {
        <li id="burn-{at}">
          <button
            class="burn"
            aria-pressed={game.plan.selected == at}
            on.click={game.select_burn(at)}
          >
            <span>
              <b>{words.burn(timed.burn())}</b>
              if not game.forecast.reaches(timed.tick) { " " <em>"won't fire"</em> }
            </span>
            " "
            <small>{words.time_until(timed.tick - game.flight.tick)}</small>
          </button>
        </li>
      }
      if game.plan.burns.is_empty() { <li class="nothing">"No burn is waiting"</li> }
    </ol>
    <dl><dt>"Total"</dt><dd class="total">{words.puffs(game.planned_puffs)}</dd></dl>
    <button class="edit" on.click={game.add_burn()}><Icon name={icons.plus}/>"Add burn"</button>
    <button
      class="edit"
      disabled={not (game.is_paused and game.can_clear)}
      on.click={game.remove_burn()}
    >
      <Icon name={icons.minus}/>
      "Remove"
    </button>
  </div>
}
