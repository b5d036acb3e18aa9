// A sheet of stamps, and the powder that has been fixed to it.
import ./powder { Ink, Speck, Tally, charge_of, count_of }

pub const stamps_across = 3
pub const stamps_down = 2
pub const stamp_count = stamps_across * stamps_down

// Stamps are numbered row by row, from the top left.
pub type Stamp = Int where 0 <= it < stamp_count

// The paper never lies quite true in the press. This is how far out it was, in ticks.
pub data Slip { right: Int = 0, down: Int = 0 }

// Who asked for a job.
pub type Asker = player | printmaker

// What one pressing left on one stamp. Each speck keeps the place that it had on the plate.
pub data Impression { stamp: Stamp, slip: Slip, specks: List<Speck>, asker: Asker }

// One pressing of the player's makes a sheet theirs, whatever else is on it.
pub fn is_players(sheet: [Impression]) -> Bool {
  claim result == any impression in sheet { impression.asker == :player }

  sheet.any(impression => impression.asker == :player)
}

pub spec fn count_on(sheet: [Impression], ink: Ink) -> Int {
  sheet.sum(impression => count_of(impression.specks, ink))
}

pub spec fn charge_on(sheet: [Impression]) -> Int {
  sheet.sum(impression => charge_of(impression.specks))
}

pub fn add_sheet(edit tally: Tally, sheet: [Impression]) {
  claim every ink: Ink {
    tally.count(ink) == old tally.count(ink) + count_on(sheet, ink)
  }

  claim tally.charge == old tally.charge + charge_on(sheet)

  for impression in sheet { tally.add_all(impression.specks) }
}
