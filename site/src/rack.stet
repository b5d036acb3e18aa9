// The rack, which keeps the player's drawings once they've been wiped off the plate.
import ./rules/stencil { Stencil }

// `number` counts from 1, and is never used again.
pub data Slot { key number: Int, stencil: Stencil }

// `slots` runs from the newest.
pub type Rack { pub readonly slots: List<Slot> = [], numbers_used: Int = 0 }

pub fn Rack.new() -> Rack { Rack {} }

pub fn Rack.keep(edit self, drawing: Stencil) {
  if drawing.is_blank() or @slots.any(slot => slot.stencil == drawing) { return }
  @numbers_used += 1
  @slots.insert(0, Slot { number: @numbers_used, stencil: drawing })
}

pub fn Rack.remove(edit self, number: Int) { @slots.retain(slot => slot.number != number) }
