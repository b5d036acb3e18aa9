// The rack, which keeps the player's drawings once they've been wiped off the plate.
import ./rules/stencil { Stencil }

// `number` counts from 1, and is never used again.
pub data Slot { key number: Int, stencil: Stencil }

// `slots` runs from the newest.
pub type Rack { pub readonly slots: List<Slot> = [], numbers_used: Int = 0 }
  // Removing one stencil can't take another with it.
  claim every later in 0..@slots.size {
    @slots[later].number <= @numbers_used
      and every sooner in 0..later { @slots[sooner].number > @slots[later].number }
  }

// The drawing is now first, unless it's empty or was there already. No other stencil has changed.
pub spec fn Rack.has_kept(self, drawing: Stencil, before: Rack) -> Bool {
  if drawing.is_blank() or any slot in before.slots { slot.stencil == drawing } {
    @slots == before.slots
  } else {
    @slots.first()?.stencil == drawing and @slots[1..] == before.slots
  }
}

pub fn Rack.new() -> Rack { Rack {} }

pub fn Rack.keep(edit self, drawing: Stencil) {
  claim @has_kept(drawing, old self)

  if drawing.is_blank() or @slots.any(slot => slot.stencil == drawing) { return }
  @numbers_used += 1
  @slots.insert(0, Slot { number: @numbers_used, stencil: drawing })
}

pub fn Rack.remove(edit self, number: Int) { @slots.retain(slot => slot.number != number) }
