// A test's tab has an American keyboard, so these make their own key events.
import ./controls { thruster_for }
import ./thruster { Thruster }

fn order_for(event: KeyEvent) -> Order? {
  var keys = shortcuts.Listener()
  keys.press(event, commands)
}

test "Z spends no fuel on a French keyboard, where it's in the place of W" {
  z = KeyEvent { key: "z", code: "KeyW" }
  expect order_for(z) == :toggle_close_up and thruster_for(z) is none
}

test "R only retries on a Colemak keyboard, where it's in the place of S" {
  r = KeyEvent { key: "r", code: "KeyS" }
  expect order_for(r) == :retry_hop and thruster_for(r) is none
}

test "a full stop moves the burn on a French keyboard, where it's typed with Shift" {
  expect order_for(KeyEvent { key: ".", code: "Comma", shift: true }) == :later
}

const letters = "abcdefghijklmnopqrstuvwxyz"

table named_by(letter: Str) -> Thruster? {
  "w" => :up
  "a" => :back
  "s" => :down
  "d" => :forward
  _   => none
}

test "on any keyboard, a key does just what the help says of it, or else goes by its place" {
  for typed in "{letters}?,.;ц".chars {
    letter = "{typed}"
    for there in letters.chars {
      place = "{there}"
      for key in [letter, letter.upper_ascii()] {
        event = KeyEvent { key, code: "Key{place.upper_ascii()}" }
        is_shortcut = "frzn?,.".contains(letter)
        expect (order_for(event) is not none) == is_shortcut
        if is_shortcut {
          expect thruster_for(event) is none
        } else if named_by(letter) is some(thruster) {
          expect thruster_for(event) == thruster
        } else {
          expect thruster_for(event) == named_by(place)
        }
      }
    }
  }
}
