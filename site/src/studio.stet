// The studio: the workshop, and the tools that are used on it.
import shading { Vec2 }
import ./physics/air { Air, step_seconds }
import ./physics/pens { Nib, Pen }
import ./rules/powder { Ink }
import ./rules/workshop { Workshop }

pub type Tool = pen(Pen) | puffer(Ink)

// What the player has chosen. `pen_radius` is in cells, and `electrode` runs from 0.0 to 1.0.
pub data Settings { tool: Tool = :pen(:charge), pen_radius: F32 = 4, electrode: F64 = 0.3 }

// Whoever is holding a tool. Its nib is in cells from the plate's top left corner.
pub data Hand { tool: Tool, nib: Nib, is_down: Bool }

const puff_radius = 9.0
const specks_per_puff = 130

pub type Studio {
  pub readonly workshop: Workshop,
  pub readonly air: Air,
  pub readonly hand: Hand? = none,
  pub readonly time: F64 = 0.0,
  pub settings: Settings = Settings {},
}

pub fn Studio.new(seed: u32) -> Studio { Studio { workshop: Workshop(), air: Air(seed) } }

// Moves the player's hand, which stirs the air, and draws a line if it's pressing a pen.
pub fn Studio.point(edit self, at: Vec2, is_down: Bool) {
  nib = Nib { at, radius: @settings.pen_radius }
  from = if @hand is some(hand) and hand.is_down { hand.nib } else { nib }
  if @hand is some(hand) { @air.stir(at, at - hand.nib.at) }
  @hand = Hand { tool: @settings.tool, nib, is_down }
  if is_down and @settings.tool is :pen(pen) { pens.draw_line(edit @workshop, pen, from, nib) }
}

pub fn Studio.step(edit self) {
  @time += step_seconds
  if @hand is some(Hand { tool: :puffer(ink), nib, is_down: true }) {
    @air.puff(edit @workshop, ink, nib.at, puff_radius, specks_per_puff)
  }

  @air.step(edit @workshop, @settings.electrode)
}
