// Planning a burn by dragging across the sky, the way that the probe should be pushed.
import extra/gestures
import ./flight { Burn }
import ./game
import ./vector { Vector }

const pixels_a_puff = 12.0

// This lies over the sky. A drag only changes the plan, so one that's cut short spends nothing.
pub view AimingArea() {
  var pointers = gestures.Pointers.new()

  // The part of the drag that hasn't yet made a whole puff.
  var spare = Vector {}

  fn follow(motion: gestures.Motion) {
    @spare += Vector { x: motion.dx, y: -motion.dy } / pixels_a_puff
    burn = Burn { ahead: @spare.x.trunc().to_int_clamped(), up: @spare.y.trunc().to_int_clamped() }
    @spare -= Vector { x: F64(burn.ahead), y: F64(burn.up) }
    game.add_to_plan(burn)
  }

  <div
    class="aiming"
    on.pointerdown={
      @pointers.press(event)
      @spare = Vector {}
    }
    on.pointermove={if @pointers.move(event) is some(motion) { follow(motion) }}
    on.pointerup={@pointers.lift(event)}
    on.pointercancel={@pointers.cancel(event)}
  ></div>
}
