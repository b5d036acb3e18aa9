// The figures that the page shows. They're counted afresh from the specks and the cells.
import ./paper
import ./powder { Ink, Tally, charge_of, count_of }
import ./workshop { Workshop }

// `charge` includes that of the powder.
pub data Holding { powder: Tally, charge: Int }

pub data Accounts {
  plate: Holding,
  air: Holding,
  paper: Holding,
  tray: Holding,
  puffed: Tally,
  earth: Int,
}

pub fn of(workshop: Workshop) -> Accounts {
  claim every ink: Ink {
    result.plate.powder.count(ink) == count_of(workshop.on_plate, ink)
      and result.air.powder.count(ink) == count_of(workshop.in_air, ink)
  }

  claim result.plate.charge == workshop.plate_charges.sum() + charge_of(workshop.on_plate)
  claim result.air.charge == charge_of(workshop.in_air)
  claim result.tray == Holding { powder: workshop.tray, charge: workshop.tray.charge }
  claim result.puffed == workshop.puffed and result.earth == workshop.earth

  // The figures balance, so those for the paper are right too.
  claim every ink: Ink {
    result.puffed.count(ink)
      == result.plate.powder.count(ink)
        + result.air.powder.count(ink)
        + result.paper.powder.count(ink)
        + result.tray.powder.count(ink)
  }

  claim result.plate.charge
      + result.air.charge
      + result.paper.charge
      + result.tray.charge
      + result.earth
    == 0

  var on_plate = Tally(), in_air = Tally(), on_paper = workshop.album
  on_plate.add_all(workshop.on_plate)
  in_air.add_all(workshop.in_air)
  on_paper.add_all(workshop.loose)
  paper.add_sheet(edit on_paper, workshop.sheet)
  Accounts {
    plate: Holding {
      powder: on_plate,
      charge: on_plate.charge + workshop.plate_charges.sum(charge => Int(charge)),
    },
    air: Holding { powder: in_air, charge: in_air.charge },
    paper: Holding {
      powder: on_paper,
      charge: on_paper.charge + workshop.paper_charges.sum(charge => Int(charge)),
    },
    tray: Holding { powder: workshop.tray, charge: workshop.tray.charge },
    puffed: workshop.puffed,
    earth: workshop.earth,
  }
}
