// The player's drawing: the charge that their marks since the last wipe began would leave on a
// clean plate.
import ./physics/pens { Pen }
import ./rules/plate { cell_count }
import ./rules/stencil { Stencil }
import ./rules/workshop { Workshop }

pub type Drawing { pub readonly picture: Stencil }

pub fn Drawing.new() -> Drawing { Drawing { picture: Stencil.blank() } }

// Uses a pen through a stencil, on the plate and on the drawing alike.
pub fn Drawing.mark(edit self, edit workshop: Workshop, pen: Pen, stencil: Stencil) {
  pens.draw_through(edit workshop, pen, stencil)
  @picture =
    Stencil.of(List.filled_by(cell_count, cell => pen.leaves(@picture.at(cell), stencil.at(cell))))
}

// A wipe has begun.
pub fn Drawing.start_afresh(edit self) { @picture = Stencil.blank() }
