// The probe's four thrusters, named for the way that they push it.
import ./flight { Burn }

pub table Thruster | label: Str | arrow: Str | x: Int | y: Int | arrow_key: Str | letter: Str {
  forward          | "Forward"  | "→"        | 1      | 0      | "ArrowRight"   | "d"
  back             | "Back"     | "←"        | -1     | 0      | "ArrowLeft"    | "a"
  up               | "Up"       | "↑"        | 0      | 1      | "ArrowUp"      | "w"
  down             | "Down"     | "↓"        | 0      | -1     | "ArrowDown"    | "s"
}

pub fn Thruster.puff(self) -> Burn {
  claim result == match self {
    :forward => Burn { ahead: 1 }
    :back => Burn { ahead: -1 }
    :up => Burn { up: 1 }
    :down => Burn { up: -1 }
  }

  Burn { ahead: @x, up: @y }
}

// How many of a burn's puffs come from this thruster.
pub fn Thruster.share_of(self, burn: Burn) -> Int { max(@x * burn.ahead + @y * burn.up, 0) }

pub fn for_letter(letter: Str) -> Thruster? {
  Thruster.all.first_where(thruster => letter == thruster.letter)
}

// `code` is a key's place, which is named for what an American keyboard has there.
pub fn for_place(code: Str) -> Thruster? {
  Thruster.all.first_where(
    thruster => code == thruster.arrow_key or code == "Key{thruster.letter.upper_ascii()}"
  )
}
