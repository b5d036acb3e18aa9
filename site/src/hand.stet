// A tool in someone's hand: the player's, or one that a job is using.
import ./physics/pens { Nib, Pen }
import ./rules/plate

pub type Tool = pen(Pen) | puffer

// The nib is in cells from the plate's top left corner.
pub data Hand { tool: Tool, nib: Nib, is_down: Bool }

// A tool can only be used in the booth around the plate.
pub fn Hand.is_in_booth(self) -> Bool {
  at = @nib.at + plate.margin
  0 <= at.x < plate.columns + 2 * plate.margin and 0 <= at.y < plate.rows + 2 * plate.margin
}
