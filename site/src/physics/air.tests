import shading { vec2 }
import ../helpers/studios { charged_square }

fn dust(edit workshop: Workshop, edit air: Air, steps: Int, electrode: F64 = 0.0) {
  for _ in 0..steps {
    air.puff(edit workshop, :pink, vec2(80, 90), 45.0, 150)
    air.step(edit workshop, electrode)
  }
}

// How many specks are on the plate within this many cells of its middle, each way.
fn landed_within(workshop: Workshop, reach: Int) -> Int {
  workshop.on_plate.count(
    speck => max((speck.x - 80 * 256).abs(), (speck.y - 100 * 256).abs()) < reach * 256
  )
}

test "specks go to the edges first, and leave the center hollow" {
  var workshop = charged_square(), air = Air(1)
  dust(edit workshop, edit air, 50)
  (inner, whole) = (landed_within(workshop, 20), landed_within(workshop, 30))
  expect whole > 1000 and inner < whole / 50
  expect workshop.on_plate.size - whole < whole / 20
}

test "with the electrode, powder fills the center until it has canceled the charge" {
  set_time_limit(2m)
  var workshop = charged_square(), air = Air(1)
  dust(edit workshop, edit air, 200, electrode: 1.0)
  before = workshop.on_plate.size
  expect landed_within(workshop, 10) > 20 * 20 * 2

  // The square has 60 × 60 × 24 units of charge.
  canceled = workshop.on_plate.sum(speck => Int(speck.charge))
  expect 86_400 * 8 / 10 < canceled < 86_400 * 11 / 10

  dust(edit workshop, edit air, 30, electrode: 1.0)
  expect workshop.on_plate.size - before < 30 * 150 / 10
}

test "over a bare plate, nearly all the powder falls into the tray" {
  var workshop = Workshop(), air = Air(1)
  air.puff(edit workshop, :green, vec2(80, 150), 10.0, 500)
  for _ in 0..240 { air.step(edit workshop, 0.0) }
  expect workshop.in_air.is_empty() and workshop.tray.count(:green) > 480
}

// How far a cloud has spread from side to side, in cells, after a quarter of a second.
fn spread_of(count: Int) -> Int {
  var workshop = Workshop(), air = Air(1)
  air.puff(edit workshop, :green, vec2(80, 50), 4.0, count)
  for _ in 0..15 { air.step(edit workshop, 0.0) }
  across = workshop.in_air.map(speck => Int(speck.x)).sorted()
  (across[across.size * 9 / 10] - across[across.size / 10]) / 256
}

test "specks repel each other, so a thick cloud spreads faster than a thin one" {
  expect spread_of(3000) > spread_of(30) * 2
}

test "the puffer chokes when the air is full" {
  var workshop = Workshop(), air = Air(1)
  air.puff(edit workshop, :green, vec2(80, 50), 4.0, most_in_air - 1)
  air.puff(edit workshop, :green, vec2(80, 50), 4.0, 99)
  expect workshop.in_air.size == most_in_air
}
