// The studio: the workshop, and the tools that the player uses on it.
import shading { Vec2 }
import ./physics/pens { Nib }
import ./rules/workshop { Workshop }

pub type Tool = charge_pen | light_pen

// What the player has chosen. `pen_radius` is in cells.
pub data Settings { tool: Tool = :charge_pen, pen_radius: F32 = 4 }

// Whoever is holding a tool. `at` is in cells from the plate's top left corner.
pub data Hand { tool: Tool, at: Vec2, radius: F32, is_down: Bool }

pub type Studio {
  pub readonly workshop: Workshop,
  pub readonly hand: Hand? = none,
  pub readonly time: F64 = 0.0,
  pub settings: Settings = Settings {},
}

pub const step_seconds = 1.0 / 60.0

pub fn Studio.new() -> Studio { Studio { workshop: Workshop() } }

// Moves the player's hand, which draws a line if it's pressed.
pub fn Studio.point(edit self, at: Vec2, is_down: Bool) {
  from = if @hand is some(hand) and hand.is_down { hand.at } else { at }
  radius = @settings.pen_radius
  @hand = Hand { tool: @settings.tool, at, radius, is_down }
  if not is_down { return }
  pen: pens.Pen = if @settings.tool == :charge_pen { :charge } else { :light }
  pens.draw_line(edit @workshop, pen, Nib { at: from, radius }, Nib { at, radius })
}

pub fn Studio.step(edit self) { @time += step_seconds }
