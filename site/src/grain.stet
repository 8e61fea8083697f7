// One grain of sand. Lengths are in micrometers.
import ./recipe { Mineral }

// The loupe's field of view is 12 mm across.
pub const field_radius = 6000

// No grain is too small to see, at a hundredth of the field, or too large to fit in it.
pub type Width = Int where 120 <= it <= field_radius

// This runs from 0 for a fresh splinter to 100 for a polished bead.
pub type Roundness = Int where 0 <= it <= 100

// The width is the grain's longest. `look` seeds its outline, tint and markings.
pub data Grain { width: Width, roundness: Roundness, mineral: Mineral, look: u32 = 0 }

// Divides, and rounds to the nearest whole number.
pub fn rounded(top: Int, bottom: Int) -> Int {
  require top >= 0 and bottom > 0

  (2 * top + bottom) / (2 * bottom)
}

pub fn percent(part: Int, whole: Int) -> Int { rounded(100 * part, whole) }
