// All the charge and all the powder in the world. Other modules can only move them through these
// methods. They could still swap one whole workshop for another, so the studio and the world claim
// that theirs `follows` from the one before.
import ./paper { Asker, Impression, Slip, Stamp }
import ./plate { Cell }
import ./powder { Ink, Speck, Tally, charge_of, count_of }

// The most positive charge that one cell of the plate can hold.
pub const full_charge = 24
pub type PlateCharge = Int where 0 <= it <= full_charge

// The most that the roller can lay on the back of the paper, over one cell.
pub type PaperCharge = Int where 0 <= it <= 99

// Powder on paper is `loose` until it's fixed to the `sheet`, and finished sheets go to the
// `album`. `puffed` counts what has left the jars. `earth` is the charge that's left in the ground,
// from which the pens, the roller and the powder take theirs.
pub type Workshop {
  pub readonly plate_charges: List<PlateCharge>,
  pub readonly on_plate: List<Speck> = [],
  pub readonly in_air: List<Speck> = [],
  pub readonly paper_charges: List<PaperCharge>,
  pub readonly loose: List<Speck> = [],
  pub readonly sheet: List<Impression> = [],
  pub readonly album: Tally = Tally(),
  pub readonly tray: Tally = Tally(),
  pub readonly puffed: Tally = Tally(),
  pub readonly earth: Int = 0,
} where plate_charges.size == plate.cell_count and paper_charges.size == plate.cell_count
  // Every speck that has left a jar is in exactly one place, and has kept its color.
  claim every ink: Ink {
    @puffed.count(ink)
      == count_of(@on_plate, ink) + count_of(@in_air, ink) + @count_on_paper(ink) + @tray.count(ink)
  }
  // Charge is only ever moved, so it always adds up to nothing.
  claim @charge_on_plate() + charge_of(@in_air) + @charge_on_paper() + @tray.charge + @earth == 0
  // The earth has given up just what's on the cells, and what has left the jars.
  claim -@earth == @plate_charges.sum() + @paper_charges.sum() + @puffed.charge
  // Only these take from the jars or the earth, so nothing else can hide a loss there.
  claim every method except [puff] { @puffed == old @puffed }
  claim every method except [puff, set_plate_charge, set_paper_charge] { @earth == old @earth }
  // Powder reaches the paper only by `transfer`, and leaves it only by `shed_loose`.
  claim every method except [transfer, shed_loose] {
    every ink: Ink { @count_on_paper(ink) == (old self).count_on_paper(ink) }
  }
  claim every method except [transfer, fix, shed_loose] { @loose == old @loose }
  claim every method except [fix, finish_sheet] { @sheet == old @sheet }
  // Fixed powder never moves again, until it leaves with its whole sheet.
  claim every method except [finish_sheet] { (old @sheet).is_prefix_of(@sheet) }
  claim every method except [finish_sheet] { @album == old @album }
  claim every method { @follows(old self) }
  // The pull and the hold are changed only on purpose.
  claim every method except [set_plate_charge] { @plate_charges == old @plate_charges }
  claim every method except [set_paper_charge] { @paper_charges == old @paper_charges }
  claim every method except [land, dislodge, transfer] { @on_plate == old @on_plate }
  claim every method except [drop_in_tray, shed_loose] { @tray == old @tray }
  claim every method except [puff, drift, land, drop_in_tray, dislodge] { @in_air == old @in_air }

spec fn Workshop.count_on_paper(self, ink: Ink) -> Int { count_of(@loose, ink) + @count_fixed(ink) }

spec fn Workshop.count_fixed(self, ink: Ink) -> Int {
  paper.count_on(@sheet, ink) + @album.count(ink)
}

spec fn Workshop.charge_on_plate(self) -> Int { @plate_charges.sum() + charge_of(@on_plate) }

spec fn Workshop.charge_on_paper(self) -> Int {
  @paper_charges.sum() + charge_of(@loose) + paper.charge_on(@sheet) + @album.charge
}

// No count is ever forgotten: powder doesn't go back to a jar, or leave the tray. It only leaves
// the paper for the tray, and never once it's fixed. As the books balance, a speck can then only
// leave the plate or the air for another place.
pub spec fn Workshop.follows(self, before: Workshop) -> Bool {
  every ink: Ink {
    @puffed.count(ink) >= before.puffed.count(ink)
      and @tray.count(ink) >= before.tray.count(ink)
      and @count_fixed(ink) >= before.count_fixed(ink)
      and @count_on_paper(ink) + @tray.count(ink)
        >= before.count_on_paper(ink) + before.tray.count(ink)
  }
}

// No powder has left the paper, not even any that's loose.
pub spec fn Workshop.keeps_paper_of(self, before: Workshop) -> Bool {
  every ink: Ink { @count_on_paper(ink) >= before.count_on_paper(ink) }
}

pub spec fn Workshop.differs_only_in_plate_charge(self, before: Workshop) -> Bool {
  @on_plate == before.on_plate
    and @in_air == before.in_air
    and @tray == before.tray
    and @paper_charges == before.paper_charges
    and @loose == before.loose
    and @sheet == before.sheet
    and @album == before.album
    and @puffed == before.puffed
}

// Free powder is any that isn't on paper.
pub spec fn Workshop.differs_only_in_free_powder(self, before: Workshop) -> Bool {
  @plate_charges == before.plate_charges
    and @paper_charges == before.paper_charges
    and @loose == before.loose
    and @sheet == before.sheet
    and @album == before.album
}

// No powder is waiting to be fixed, and the paper has no charge that could take any more.
pub spec fn Workshop.is_paper_at_rest(self) -> Bool {
  @loose.is_empty() and every cell: Cell { @paper_charges[cell] == 0 }
}

pub fn Workshop.new() -> Workshop {
  claim every cell: Cell {
    result.plate_charges[cell] == 0 and result.paper_charges[cell] == 0
  }

  claim result.on_plate.is_empty() and result.in_air.is_empty()
  claim result.loose.is_empty() and result.sheet.is_empty()
  claim every ink: Ink { result.puffed.count(ink) == 0 }
  claim result.earth == 0 and result.tray.charge == 0 and result.album.charge == 0

  Workshop {
    plate_charges: List.filled(plate.cell_count, 0),
    paper_charges: List.filled(plate.cell_count, 0),
  }
}

// A corona raises a cell's charge from the earth, and light lets it run back.
pub fn Workshop.set_plate_charge(edit self, cell: Cell, charge: PlateCharge) {
  claim @plate_charges[cell] == charge
  claim every other: Cell {
    other == cell or @plate_charges[other] == old @plate_charges[other]
  }

  claim @earth == old @earth + old @plate_charges[cell] - charge

  @earth += @plate_charges[cell] - charge
  @plate_charges[cell] = charge
}

// A speck rubs its charge off the jar on its way out, and the jar stands on the earth.
pub fn Workshop.puff(edit self, speck: Speck) {
  claim @in_air == old @in_air + [speck]

  @in_air.push(speck)
  @puffed.add(speck)
  @earth += speck.charge
}

pub fn Workshop.drift(edit self, index: Size, x: plate.X, y: plate.Y) {
  require index < @in_air.size
  claim @in_air.size == old @in_air.size
  claim every at, speck in old @in_air {
    @in_air[at] == if at == index { Speck { ..speck, x, y } } else { speck }
  }

  @in_air[index].x = x
  @in_air[index].y = y
}

// One speck has gone, and the last has taken its place. The others are just as they were.
spec fn lacks_only(after: [Speck], before: [Speck], index: Size) -> Bool {
  after.size == before.size - 1 and every at, speck in after {
    speck == before[if at == index { after.size } else { at }]
  }
}

// This and the next two fill the gap with the last speck, so call them from the end of the list.
pub fn Workshop.land(edit self, index: Size) {
  require index < @in_air.size
  claim @on_plate == old @on_plate + [old @in_air[index]]
  claim lacks_only(@in_air, old @in_air, index)

  @on_plate.push(@in_air.swap_remove(index))
}

pub fn Workshop.drop_in_tray(edit self, index: Size) {
  require index < @in_air.size
  claim lacks_only(@in_air, old @in_air, index)

  @tray.add(@in_air.swap_remove(index))
}

// Knocks a speck off the plate, and back into the air.
pub fn Workshop.dislodge(edit self, index: Size) {
  require index < @on_plate.size
  claim @in_air == old @in_air + [old @on_plate[index]]
  claim lacks_only(@on_plate, old @on_plate, index)

  @in_air.push(@on_plate.swap_remove(index))
}

// The roller charges the back of the paper, and peeling the paper off earths it again.
pub fn Workshop.set_paper_charge(edit self, cell: Cell, charge: PaperCharge) {
  claim @paper_charges[cell] == charge
  claim every other: Cell {
    other == cell or @paper_charges[other] == old @paper_charges[other]
  }

  claim @earth == old @earth + old @paper_charges[cell] - charge

  @earth += @paper_charges[cell] - charge
  @paper_charges[cell] = charge
}

// The charge on each side draws a speck in proportion to its own, and it also clings to the plate.
spec fn pull_beats_hold(
  speck: Speck,
  paper_charges: [PaperCharge],
  plate_charges: [PlateCharge],
) -> Bool {
  cell = speck.cell() else return false
  pull = speck.charge * paper_charges[cell]
  hold = speck.charge * plate_charges[cell] + speck.grip
  pull > hold
}

// Moves to the paper just those specks for which its pull beats the plate's hold.
pub fn Workshop.transfer(edit self) {
  claim @loose
    == old @loose
      + (old @on_plate).filter(speck => pull_beats_hold(speck, @paper_charges, @plate_charges))
  claim @on_plate
    == (old @on_plate).filter(speck => not pull_beats_hold(speck, @paper_charges, @plate_charges))
  claim identical(self, Workshop { ..old self, loose: @loose, on_plate: @on_plate })

  // Paper that isn't charged more than the plate never takes any powder off it.
  claim if every cell: Cell { @paper_charges[cell] <= @plate_charges[cell] } {
    @loose == old @loose
  }

  var jumped = List<Speck>(), held = List<Speck>()
  for done, speck in @on_plate {
    invariant jumped
      == @on_plate[..done].filter(one => pull_beats_hold(one, @paper_charges, @plate_charges))
    invariant held
      == @on_plate[..done].filter(one => not pull_beats_hold(one, @paper_charges, @plate_charges))
    invariant every ink: Ink {
      count_of(jumped, ink) + count_of(held, ink) == count_of(@on_plate[..done], ink)
    }

    invariant charge_of(jumped) + charge_of(held) == charge_of(@on_plate[..done])

    if speck.cell() is some(cell)
        and speck.charge * (Int(@paper_charges[cell]) - @plate_charges[cell]) > speck.grip {
      jumped.push(speck)
    } else {
      held.push(speck)
    }
  }

  @loose.append(jumped)
  @on_plate = held
}

// Heat fixes the loose powder where it lies.
pub fn Workshop.fix(edit self, stamp: Stamp, slip: Slip, asker: Asker) {
  claim @sheet == old @sheet + [Impression { stamp, slip, specks: old @loose, asker }]
  claim @loose.is_empty()

  @sheet.push(Impression { stamp, slip, specks: replace(edit @loose, []), asker })
}

// Powder that hasn't been fixed falls off the paper, into the tray.
pub fn Workshop.shed_loose(edit self) {
  claim @loose.is_empty()
  claim every ink: Ink {
    @tray.count(ink) == old @tray.count(ink) + count_of(old @loose, ink)
  }

  @tray.add_all(replace(edit @loose, []))
}

// Hands over the sheet just as it is, and starts a blank one.
pub fn Workshop.finish_sheet(edit self) -> List<Impression> {
  claim result == old @sheet and @sheet.is_empty()

  paper.add_sheet(edit @album, @sheet)
  replace(edit @sheet, [])
}
