// A sheet of stamps, and the powder that has been fixed to it.
import ./powder { Speck }

pub const stamps_across = 3
pub const stamps_down = 2
pub const stamp_count = stamps_across * stamps_down

// Stamps are numbered row by row, from the top left.
pub type Stamp = Int where 0 <= it < stamp_count

// The paper never lies quite true in the press. This is how far out it was, in ticks.
pub data Slip { right: Int = 0, down: Int = 0 }

// What one pressing left on one stamp. Each speck keeps the place that it had on the plate.
pub data Impression { stamp: Stamp, slip: Slip, specks: List<Speck> }
