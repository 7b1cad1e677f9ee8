// What the person can choose about a quilt, and about how fast it's made.
import ./rules/quilter { full_bag }
import ./rules/remnants { Palette }
import ./rules/sketch { Design }

// This is in square centimeters.
pub const armful = 4000

pub table Supply | label: Str                  | area: Int {
  just_enough    | "Barely enough"             | full_bag
  plenty         | "Plenty"                    | full_bag + 3 * armful
  nothing        | "None, I’ll fill it myself" | 0
}

pub data Setup { palette: Palette, design: Design, supply: Supply = :just_enough }

// The lists' lengths have no common factor, so every design comes round in every palette.
pub fn Setup.following(self) -> Setup {
  Setup {
    palette: Palette.all[(Int(@palette) + 1) % Palette.all.size],
    design: Design.all[(Int(@design) + 1) % Design.all.size],
  }
}

// One piece is cut on each beat.
pub table Pace | label: Str | beats_per_second: F32 {
  paused       | "Pause"    | 0
  slow         | "Slow"     | 0.7
  steady       | "Steady"   | 3
  fast         | "Fast"     | 20
}
