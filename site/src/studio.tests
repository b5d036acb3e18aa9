import shading { vec2 }
import ./art/sketch { Sketch }
import ./helpers/studios { charge_at, finish_jobs, run_jobs, skip_jobs }
import ./rules/powder { Speck }

fn draw_line_across(edit studio: Studio, y: F32) {
  for step in [(20, true), (140, true), (140, false)] {
    nib = Nib { at: vec2(F32(step.0), y), radius: 4 }
    studio.point(Hand { tool: :pen(:charge), nib, is_down: step.1 })
  }
}

test "the corona wire charges every cell" {
  var studio = Studio(1)
  run_jobs(edit studio, [:charge_plate])
  expect studio.workshop.plate_charges.all(charge => charge >= 18)
}

test "lifting the pen doesn't join one line to the next" {
  var studio = Studio(1)
  draw_line_across(edit studio, 20)
  draw_line_across(edit studio, 180)
  expect charge_at(studio.workshop, 80, 180) == 24 and charge_at(studio.workshop, 80, 100) == 0
}

test "dusting reaches the top and the bottom of the plate" {
  var studio = Studio(1)
  draw_line_across(edit studio, 15)
  draw_line_across(edit studio, 185)
  run_jobs(edit studio, [:dust])
  expect studio.workshop.on_plate.count(speck => speck.y < 20 * 256) > 1500
  expect studio.workshop.on_plate.count(speck => speck.y > 180 * 256) > 1500
}

test "a wipe leaves only a ghost of the charge and the powder, and a second leaves no charge" {
  var studio = Studio(1)
  draw_line_across(edit studio, 100)
  run_jobs(edit studio, [:dust])
  dusted = studio.workshop.on_plate.size

  run_jobs(edit studio, [:wipe])
  expect charge_at(studio.workshop, 80, 100) == 4
    and 0 < studio.workshop.on_plate.size < dusted / 10

  run_jobs(edit studio, [:wipe])
  expect studio.workshop.plate_charges.all(charge => charge == 0)
}

test "a pressing prints on the stamp that it was asked for, and keeps pens off the plate" {
  var studio = Studio(1)
  draw_line_across(edit studio, 100)
  studio.choose(Setup { ..studio.choices.setup, stamp: 4 })
  run_jobs(edit studio, [:dust])
  dusted = studio.workshop.on_plate.size

  studio.order([:press(4)])
  studio.step()
  studio.choose(Setup { ..studio.choices.setup, stamp: 1 })
  draw_line_across(edit studio, 30)
  finish_jobs(edit studio)
  expect studio.workshop.sheet.map(pressed => Int(pressed.stamp)) == [4]
  expect dusted * 8 / 10 < studio.workshop.sheet[0].specks.size < dusted
  expect studio.workshop.loose.is_empty() and charge_at(studio.workshop, 80, 30) == 0
}

test "a sketch is drawn a little at a time, with the pen at its tip" {
  var studio = Studio(1), sketch = Sketch()
  sketch.line(2, [(10, 50), (150, 50)])
  studio.order([:draw(sketch.segments)])
  for _ in 0..12 { studio.step() }
  expect charge_at(studio.workshop, 60, 50) == 24 and charge_at(studio.workshop, 100, 50) == 0
  expect studio.queue.running?.hand is some(hand) and 60 < hand.nib.at.x < 100

  finish_jobs(edit studio)
  expect charge_at(studio.workshop, 149, 50) == 24 and studio.queue.running?.hand is none
}

test "running off a sheet prints every stamp, and the last is fainter than the first" {
  var studio = Studio(1)
  draw_line_across(edit studio, 100)
  studio.order(jobs.run_off())
  skip_jobs(edit studio)
  sheet = studio.workshop.sheet
  expect sheet.map(pressed => Int(pressed.stamp)) == [0, 1, 2, 3, 4, 5]
  expect 500 < sheet[5].specks.size < sheet[0].specks.size * 8 / 10
}

// Specks within a square of 20 cells, from this corner.
fn specks_near(specks: [Speck], column: Int, row: Int) -> Int {
  specks.count(speck => 0 <= speck.x / 256 - column < 20 and 0 <= speck.y / 256 - row < 20)
}

test "a dusting doesn't starve any corner of a fully charged plate" {
  var studio = Studio(1)
  run_jobs(edit studio, [:charge_plate, :dust])
  expect specks_near(studio.workshop.on_plate, each(0, 140), each(0, 180)) > 150
}

// Charges, dusts and presses the whole plate, and counts the specks that print in each square of 20
// cells inside a border of 20.
fn squares_of_solid(edit studio: Studio, electrode: F64) -> List<Int> {
  studio.order([:charge_plate])
  studio.choose(Setup { ..studio.choices.setup, electrode })
  run_jobs(edit studio, [:dust, :press(0)])
  printed = studio.workshop.sheet[0].specks
  List.filled_by(48, square => specks_near(printed, 20 + square % 6 * 20, 20 + square / 6 * 20))
}

fn expect_even(squares: [Int]) {
  sorted = squares.sorted()
  (thinnest, fullest) = (sorted[0], sorted[sorted.size - 1])
  expect thinnest * 2 >= fullest and fullest > 400
}

test "one dusting prints a solid color with no bald patches" {
  var studio = Studio(1)
  expect_even(squares_of_solid(edit studio, each(1.0, 0.7)))
}

test "with the Electrode far away, a dusting prints a solid's edges and leaves its center hollow" {
  var studio = Studio(1)
  expect squares_of_solid(edit studio, 0.0).all(specks => specks < 40)
  expect studio.workshop.sheet[0].specks.size > 4000
}

type HighElectrode = Int where 70 <= it <= 100

// Pull starts at 55.
type FirmPull = Int where 55 <= it <= 100

// The drafts wander, so a dusting depends on when it starts. They're the same for every seed.
type Delay = Int where 0 <= it <= 600

test "a solid is even with any high Electrode and firm Pull, however the specks and the drafts fall" (
  seed: u32,
  electrode: HighElectrode,
  pull: FirmPull,
  delay: Delay,
) {
  set_time_limit(3m)
  var studio = Studio(seed)
  for _ in 0..delay { studio.step() }
  studio.choose(Setup { ..studio.choices.setup, pull: F64(pull) / 100.0 })
  expect_even(squares_of_solid(edit studio, F64(electrode) / 100.0))
}

test "a wiped mark prints as a ghost in the next color" {
  var studio = Studio(1)
  draw_line_across(edit studio, 110)
  run_jobs(edit studio, [:wipe, :dust, :press(0)])
  printed = studio.workshop.sheet[0].specks
  (ghost, fog) = (specks_near(printed, 70, 100), specks_near(printed, 70, 50))
  expect fog * 3 < ghost < 150
}

test "the puffer does nothing away from the plate" {
  var studio = Studio(1)
  x: F32 = each(80, 400)
  studio.point(Hand { tool: :puffer, nib: Nib { at: vec2(x, 50), radius: 4 }, is_down: true })
  studio.step()
  expect studio.workshop.puffed.total() == (if x == 80 { specks_per_puff } else { 0 })
}

test "powder that's puffed behind the wiper isn't dragged along by it" {
  var studio = Studio(1)
  studio.order([:wipe])
  for _ in 0..60 { studio.step() }
  studio.point(Hand { tool: :puffer, nib: Nib { at: vec2(80, 20), radius: 4 }, is_down: true })
  studio.step()
  expect specks_near(studio.workshop.in_air, 70, 10) > specks_per_puff * 9 / 10
}
