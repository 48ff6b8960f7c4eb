// The size of the window, and the camera that the mission is seen through.
import ./camera { Camera }
import ./game
import ./vector { Vector }

// On a window that's narrower than this, the whole string is too small to steer by. The layouts are
// listed in style.css, and their "narrow" also takes in a window of exactly this width.
const narrow_width = 760

// The sky isn't measured, so the camera guesses its height. It takes off what the top bar, the
// advice and the panels need, which is 350 to 440 pixels in most layouts. On a phone on its side
// they need only half that, and there the least height is about what the sky really has.
const bars_height = 400.0
const least_sky_height = 180.0

// How long the camera takes to cover most of the way to a new view.
const glide_ms = 220.0

var window_size = Window.size()
pub var is_close_up = Window.size().0 < narrow_width

// The size that the camera fits its picture to.
pub live room = Vector {
  x: F64(@window_size.0),
  y: max(F64(@window_size.1) - bars_height, least_sky_height),
}

pub live is_narrow = @window_size.0 < narrow_width

live wanted = if @is_close_up {
  camera.close_up(game.flight, game.forecast.pass, @room)
} else {
  camera.whole_string(game.flight, @room, path: game.forecast.path)
}

// This trails behind `wanted`. It's none off the cockpit, so that a mission doesn't open with a
// glide.
var gliding: Camera? = none
pub live camera = @gliding else @wanted

pub fn toggle_close_up() { @is_close_up = not @is_close_up }

task follow_window {
  loop {
    await Window.wait_for(["resize"])
    @window_size = Window.size()
  }
}

task cut {
  restart on game.phase

  @gliding = if game.phase == :flying { @wanted } else { none }
}

task glide {
  run while @camera != @wanted

  var last_frame = await Window.next_frame()
  loop {
    now = await Window.next_frame()
    @gliding = @camera.toward(@wanted, 1.0 - ((last_frame - now) / glide_ms).exp())
    last_frame = now
  }
}
