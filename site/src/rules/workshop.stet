// All the charge and all the powder in the world. Other modules can only move them through these
// methods, so the rules here hold whatever the physics, the printmaker or the player does.
import ./plate { Cell }
import ./powder { Ink, Speck, Tally, charge_of, count_of }

// The most positive charge that one cell of the plate can hold.
pub const full_charge = 24
pub type PlateCharge = Int where 0 <= it <= full_charge

// `puffed` counts what has left the jars. `earth` is the charge that's left in the ground,
// from which the pens and the powder take theirs.
pub type Workshop {
  pub readonly plate_charges: List<PlateCharge>,
  pub readonly on_plate: List<Speck> = [],
  pub readonly in_air: List<Speck> = [],
  pub readonly tray: Tally = Tally(),
  pub readonly puffed: Tally = Tally(),
  pub readonly earth: Int = 0,
} where plate_charges.size == plate.cell_count
  // Every speck that has left a jar is in exactly one place, and has kept its color.
  claim every ink: Ink {
    @puffed.count(ink) == count_of(@on_plate, ink) + count_of(@in_air, ink) + @tray.count(ink)
  }
  // Charge is only ever moved, so it always adds up to nothing.
  claim @plate_charges.sum() + charge_of(@on_plate) + charge_of(@in_air) + @tray.charge + @earth
    == 0
  // Nothing else takes from the jars or the earth, or can hide a loss there.
  claim every method except [puff] { @puffed == old @puffed }
  claim every method except [puff, set_plate_charge] { @earth == old @earth }

pub fn Workshop.new() -> Workshop { Workshop { plate_charges: List.filled(plate.cell_count, 0) } }

// A corona raises a cell's charge from the earth, and light lets it run back.
pub fn Workshop.set_plate_charge(edit self, cell: Cell, charge: PlateCharge) {
  claim @plate_charges[cell] == charge
  claim @earth == old @earth + old @plate_charges[cell] - charge

  @earth += @plate_charges[cell] - charge
  @plate_charges[cell] = charge
}

// A speck rubs its charge off the jar on its way out, and the jar stands on the earth.
pub fn Workshop.puff(edit self, speck: Speck) {
  claim @in_air == old @in_air + [speck]

  @in_air.push(speck)
  @puffed.add(speck)
  @earth += speck.charge
}

pub fn Workshop.drift(edit self, index: Size, x: plate.X, y: plate.Y) {
  require index < @in_air.size

  @in_air[index].x = x
  @in_air[index].y = y
}

// This and the next two fill the gap with the last speck, so call them from the end of the list.
pub fn Workshop.land(edit self, index: Size) {
  require index < @in_air.size
  claim @on_plate == old @on_plate + [old @in_air[index]]

  @on_plate.push(@in_air.swap_remove(index))
}

pub fn Workshop.drop_in_tray(edit self, index: Size) {
  require index < @in_air.size

  @tray.add(@in_air.swap_remove(index))
}

// Knocks a speck off the plate, and back into the air.
pub fn Workshop.dislodge(edit self, index: Size) {
  require index < @on_plate.size
  claim @in_air == old @in_air + [old @on_plate[index]]

  @in_air.push(@on_plate.swap_remove(index))
}
