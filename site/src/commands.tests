// A test's tab has an American keyboard, so these make their own key events.
import ./controls { thruster_for }

fn order_for(event: KeyEvent) -> Order? {
  var keys = shortcuts.Listener()
  keys.press(event, commands)
}

test "Z spends no fuel on a French keyboard, where it's in the place of W" {
  z = KeyEvent { key: "z", code: "KeyW" }
  expect order_for(z) == :toggle_close_up and thruster_for(z) is none
}

test "R only retries on a Colemak keyboard, where it's in the place of S" {
  r = KeyEvent { key: "r", code: "KeyS" }
  expect order_for(r) == :retry_hop and thruster_for(r) is none
}
