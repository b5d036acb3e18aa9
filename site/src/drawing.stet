// The player's drawing: the charge that their marks since the last wipe began would leave on a
// clean plate, and what it takes to undo those marks.
import ./physics/pens { Pen }
import ./rules/plate { cell_count }
import ./rules/stencil { Stencil }
import ./rules/workshop { Workshop }

const most_undos = 50

// The plate's charge and the drawing, as they were just before a mark.
pub data Version { plate: Stencil, picture: Stencil }

// `earlier` has a version for each mark that can be undone, and the latest is last.
pub type Drawing { pub readonly picture: Stencil, pub readonly earlier: List<Version> = [] }

pub fn Drawing.new() -> Drawing { Drawing { picture: Stencil.blank() } }

// Undo will come back to here.
pub fn Drawing.begin_mark(edit self, workshop: Workshop) {
  if @earlier.size >= most_undos { _ = @earlier.remove(0) }
  @earlier.push(Version { plate: Stencil.of(workshop.plate_charges), picture: @picture })
}

// Uses a pen through a stencil, on the plate and on the drawing alike. A stroke or a job makes its
// mark in many of these.
pub fn Drawing.mark(edit self, edit workshop: Workshop, pen: Pen, stencil: Stencil) {
  pens.draw_through(edit workshop, pen, stencil)
  @picture =
    Stencil.of(List.filled_by(cell_count, cell => pen.leaves(@picture.at(cell), stencil.at(cell))))
}

pub fn Drawing.undo(edit self, edit workshop: Workshop) {
  version = @earlier.pop() else return
  for cell in 0..cell_count { workshop.set_plate_charge(cell, version.plate.at(cell)) }
  @picture = version.picture
}

// Something other than a mark has changed the plate's charge, and Undo mustn't take that back.
pub fn Drawing.forget_marks(edit self) { @earlier.clear() }

// A wipe has begun.
pub fn Drawing.start_afresh(edit self) { @picture = Stencil.blank() }
