// The player's drawing: the charge that their marks since the last wipe began would leave on a
// clean plate, and what it takes to undo those marks.
import ./physics/pens { Pen }
import ./rules/plate { Cell, cell_count }
import ./rules/stencil { Stencil }
import ./rules/workshop { Workshop }

const most_undos = 50

// The plate's charge and the drawing, as they were just before a mark.
pub data Version { plate: Stencil, picture: Stencil }

pub spec fn Version.has_charges_of(self, workshop: Workshop) -> Bool {
  every cell: Cell { @plate.at(cell) == workshop.plate_charges[cell] }
}

// `earlier` has a version for each mark that can be undone, and the latest is last.
pub type Drawing { pub readonly picture: Stencil, pub readonly earlier: List<Version> = [] }

// Undo would bring back this plate and that drawing, and then each of the 49 before, if it has
// them.
pub spec fn Drawing.goes_back_to(self, workshop: Workshop, before: Drawing) -> Bool {
  latest = @earlier.last() else return false
  behind = @earlier.size - 1
  latest.has_charges_of(workshop)
    and latest.picture == before.picture
    and min(before.earlier.size, 50 - 1) <= behind <= before.earlier.size
    and @earlier[..behind] == before.earlier[before.earlier.size - behind..]
}

pub fn Drawing.new() -> Drawing { Drawing { picture: Stencil.blank() } }

// Undo will come back to here.
pub fn Drawing.begin_mark(edit self, workshop: Workshop) {
  claim @goes_back_to(workshop, old self) and @picture == old @picture

  if @earlier.size >= most_undos { _ = @earlier.remove(0) }
  @earlier.push(Version { plate: Stencil.of(workshop.plate_charges), picture: @picture })
}

// Uses a pen through a stencil, on the plate and on the drawing alike. A stroke or a job makes its
// mark in many of these.
pub fn Drawing.mark(edit self, edit workshop: Workshop, pen: Pen, stencil: Stencil) {
  claim every cell: Cell {
    workshop.plate_charges[cell] == pen.leaves(old workshop.plate_charges[cell], stencil.at(cell))
      and @picture.at(cell) == pen.leaves(old @picture.at(cell), stencil.at(cell))
  }

  claim workshop.differs_only_in_plate_charge(old workshop) and @earlier == old @earlier

  pens.draw_through(edit workshop, pen, stencil)
  @picture =
    Stencil.of(List.filled_by(cell_count, cell => pen.leaves(@picture.at(cell), stencil.at(cell))))
}

pub fn Drawing.undo(edit self, edit workshop: Workshop) {
  claim workshop.differs_only_in_plate_charge(old workshop)
  claim if (old @earlier).last() is some(latest) {
    latest.has_charges_of(workshop)
      and @picture == latest.picture
      and old @earlier == @earlier + [latest]
  }

  version = @earlier.pop() else return
  for cell in 0..cell_count { workshop.set_plate_charge(cell, version.plate.at(cell)) }
  @picture = version.picture
}

// Something other than a mark has changed the plate's charge, and Undo mustn't take that back.
pub fn Drawing.forget_marks(edit self) { @earlier.clear() }

// A wipe has begun.
pub fn Drawing.start_afresh(edit self) { @picture = Stencil.blank() }
