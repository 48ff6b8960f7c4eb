// The probe's four thrusters, named for the way that they push it.
import ./flight { Burn }

// `letter_key` is a key's place on the keyboard, so W, A, S and D work in any layout.
pub table Thruster | label: Str | arrow: Str | x: Int | y: Int | arrow_key: Str | letter_key: Str {
  forward          | "Forward"  | "→"        | 1      | 0      | "ArrowRight"   | "KeyD"
  back             | "Back"     | "←"        | -1     | 0      | "ArrowLeft"    | "KeyA"
  up               | "Up"       | "↑"        | 0      | 1      | "ArrowUp"      | "KeyW"
  down             | "Down"     | "↓"        | 0      | -1     | "ArrowDown"    | "KeyS"
}

pub fn Thruster.puff(self) -> Burn {
  claim result == match self {
    :forward => Burn { ahead: 1 }
    :back => Burn { ahead: -1 }
    :up => Burn { up: 1 }
    :down => Burn { up: -1 }
  }

  Burn { ahead: @x, up: @y }
}

// How many of a burn's puffs come from this thruster.
pub fn Thruster.share_of(self, burn: Burn) -> Int { max(@x * burn.ahead + @y * burn.up, 0) }

pub fn for_key(code: Str) -> Thruster? {
  Thruster.all.first_where(thruster => code == thruster.arrow_key or code == thruster.letter_key)
}
