// The size of the window, and the camera that suits it.
import ./camera
import ./game
import ./vector { Vector }

var window_size = Window.size()

task follow_window {
  loop {
    await Window.wait_for(["resize"])
    @window_size = Window.size()
  }
}

// The sky has the window's whole width, and about half of its height.
pub live room = Vector { x: F64(@window_size.0), y: F64(@window_size.1) / 2.0 }

pub live camera = camera.whole_string(game.flight, @room)
