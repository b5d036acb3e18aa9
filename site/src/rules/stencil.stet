// A picture in charge, the size of the plate. Every mark of the player's is made through one.
import ./plate { Cell, cell_count }
import ./workshop { PlateCharge }

pub type Charges = List<PlateCharge> where it.size == cell_count

// Nothing can change a stencil once it's made, so its copies all share their cells.
pub type Stencil { charges: Frozen<Charges> }

pub fn Stencil.of(take charges: Charges) -> Stencil {
  claim every cell: Cell { result.at(cell) == old charges[cell] }

  Stencil { charges: Frozen.of(charges) }
}

pub fn Stencil.blank() -> Stencil {
  claim result.is_blank()

  Stencil.of(List.filled(cell_count, 0))
}

pub fn Stencil.at(self, cell: Cell) -> PlateCharge { @charges[cell] }

pub fn Stencil.is_blank(self) -> Bool {
  claim result == every cell: Cell { @at(cell) == 0 }

  @charges.all(charge => charge == 0)
}

// Just this many rows from the top, and nothing below them.
pub fn Stencil.top(self, rows: Int) -> Stencil {
  claim every cell: Cell {
    result.at(cell) == if cell < rows * plate.columns { @at(cell) } else { 0 }
  }

  Stencil.of(List.filled_by(cell_count, cell => if cell < rows * plate.columns {
    @at(cell)
  } else {
    0
  }))
}
