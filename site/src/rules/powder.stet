// Specks of powder, and how they're counted.
import ./plate

pub type Ink = yellow | orange | pink | green | blue | soot

// How many units of negative charge a speck carries. It keeps them wherever it goes.
pub type SpeckCharge = Int where 4 <= it <= 9

// How hard a speck clings to the plate, even where there's no charge.
pub type Grip = Int where 1 <= it <= 255

pub data Speck { ink: Ink, charge: SpeckCharge, grip: Grip, x: plate.X, y: plate.Y }

// The rule of transfer and its claim both call this, so it needs a claim of its own.
pub fn Speck.cell(self) -> plate.Cell? {
  spec column = @x.floor_div(plate.ticks_per_cell)
  spec row = @y.floor_div(plate.ticks_per_cell)
  claim if 0 <= column < plate.columns and 0 <= row < plate.rows {
    result is some(cell) and cell == row * plate.columns + column
  } else {
    result is none
  }

  plate.cell_at(@x, @y)
}

pub spec fn count_of(specks: [Speck], ink: Ink) -> Int { specks.count(speck => speck.ink == ink) }

pub spec fn charge_of(specks: [Speck]) -> Int { -specks.sum(speck => speck.charge) }

// An exact count of specks whose places no longer matter, by ink, and of their charge.
pub type Tally { counts: [Size; 6] = [0; 6], pub readonly charge: Int = 0 }

pub fn Tally.new() -> Tally { Tally {} }

pub fn Tally.count(self, ink: Ink) -> Size { @counts[Int(ink)] }

pub fn Tally.total(self) -> Int {
  claim result
    == @count(:yellow)
      + @count(:orange)
      + @count(:pink)
      + @count(:green)
      + @count(:blue)
      + @count(:soot)

  @counts.sum()
}

pub fn Tally.add(edit self, speck: Speck) {
  claim every ink: Ink {
    @count(ink) == old @count(ink) + (if ink == speck.ink { 1 } else { 0 })
  }

  claim @charge == old @charge - speck.charge

  @counts[Int(speck.ink)] += 1
  @charge -= speck.charge
}

pub fn Tally.add_all(edit self, specks: [Speck]) {
  claim every ink: Ink { @count(ink) == old @count(ink) + count_of(specks, ink) }
  claim @charge == old @charge + charge_of(specks)

  for speck in specks { @add(speck) }
}
