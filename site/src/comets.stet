// The comets that can be visited.
import math { pi }
import ./orbit { Body, swaying }

// The tank holds `fuel` puffs, and the battery lasts for `orbits` trips round the planet. A mission
// that uses no more than `par` puffs wins gold.
pub table Comet | title: Str     | fuel: Size | orbits: Size | par: Size {
  seed_pearls   | "Seed Pearls"  | 120        | 8            | 22
  necklace      | "The Necklace" | 200        | 9            | 40
  loose_strand  | "Loose Strand" | 280        | 11           | 60
}

// The fragments as the mission begins, from the rearmost to the leader.
pub fn Comet.fragments(self) -> List<Body> {
  match self {
    :seed_pearls => [resting(-3000.0), resting(0.0), resting(2200.0)]
    :necklace => [
      resting(-5600.0), resting(-2200.0), resting(0.0), resting(3800.0), resting(5600.0),
    ]
    :loose_strand => [
      swaying(-7400.0, 180.0, 0.0),
      swaying(-5000.0, 300.0, 0.6 * pi),
      swaying(-2400.0, 220.0, 1.3 * pi),
      resting(0.0),
      swaying(2500.0, 320.0, 0.3 * pi),
      swaying(5200.0, 200.0, 1.1 * pi),
      swaying(7700.0, 360.0, 1.7 * pi),
    ]
  }
}

// The probe begins at rest, behind the rearmost fragment.
pub fn Comet.launch_point(self) -> Body {
  match self {
    :seed_pearls => resting(-4750.0)
    :necklace => resting(-7750.0)
    :loose_strand => resting(-9600.0)
  }
}

pub fn Comet.last_tick(self) -> Int { @orbits * orbit.ticks_per_orbit }

// Fragments are known by letters, as those of Shoemaker-Levy 9 were.
pub fn letter(fragment: Int) -> Text { "{Char(u8(65 + fragment))}" }

fn resting(x: F64) -> Body { swaying(x, 0.0, 0.0) }
