// Whether the plate has been dusted. Its powder alone can't say, since a hollow dusting leaves
// about as many specks as a pressing leaves behind of a solid one.
import ./physics/sweeps
import ./rules/workshop { Workshop }

// This many new specks count as a dusting, however they came. It's about half of what a fully
// charged plate takes with the electrode at its lowest.
const fewest_specks = 3000

// `charge` is what was last dusted, and is 0 once that powder has gone. `specks` is how many the
// plate had when `charge` was set.
pub type Dusting { charge: Int = 0, specks: Size = 0 }

pub fn Dusting.new() -> Dusting { Dusting {} }

// The plate has been dusted, just as it is.
pub fn Dusting.of(workshop: Workshop) -> Dusting {
  Dusting { charge: drawn_charge(workshop), specks: workshop.on_plate.size }
}

// Notices powder from the puffer, and a pressing or a wipe that takes a tenth of the powder off.
pub fn Dusting.follow(edit self, workshop: Workshop) {
  specks = workshop.on_plate.size
  if specks >= @specks + fewest_specks {
    self = Dusting.of(workshop)
  } else if specks * 10 <= @specks * 9 {
    self = Dusting { specks }
  }
}

// A touch of the pen doesn't call for another dusting, but a tenth more charge does.
pub fn Dusting.covers(self, charge: Int) -> Bool { charge * 10 <= @charge * 11 }

// The plate's charge. A ghost is too faint to count.
pub fn drawn_charge(workshop: Workshop) -> Int {
  workshop.plate_charges.sum(level => if level > sweeps.trapped_charge { Int(level) } else { 0 })
}
