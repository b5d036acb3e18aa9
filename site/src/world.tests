import shading { vec2 }
import ./physics/pens { Nib }

fn hand(is_down: Bool) -> Input {
  :point(Hand { tool: :pen(:charge), nib: Nib { at: vec2(80, 80), radius: 3 }, is_down })
}

fn stamps_printed(world: World) -> List<Int> {
  world.studio.workshop.sheet.map(impression => Int(impression.stamp))
}

test "the world opens with three layers on each stamp of the top row, and a charged plate" {
  world = World.under_way(1)
  expect stamps_printed(world) == [0, 1, 2, 0, 1, 2, 0, 1, 2]
  expect world.studio.workshop.sheet.all(impression => impression.specks.size > 1000)
  expect world.studio.workshop.plate_charges.count(charge => charge > 15) > 2000
}

test "a passing hand doesn't stop her, but a touch does" {
  var world = World.under_way(1)
  world.accept(hand(false))
  world.step()
  expect world.is_hers and not world.studio.jobs.is_empty()

  world.accept(hand(true))
  world.step()
  expect not world.is_hers and world.studio.jobs.is_empty()
}

test "a pressing that's interrupted is still finished" {
  var world = World.under_way(1)
  while world.studio.workshop.loose.is_empty() { world.step() }
  world.accept(:stop)
  for _ in 0..150 { world.step() }
  expect stamps_printed(world).last() == 3 and world.studio.workshop.loose.is_empty()
  expect world.studio.jobs.is_empty() and world.studio.workshop.paper_charges.sum() == 0
}

test "when no row is blank, she hands over the sheet just as it was and starts another" {
  var world = World.under_way(1)
  while not world.studio.jobs.is_empty() { world.studio.skip_job() }
  full = copy world.studio.workshop.sheet
  for _ in 0..8 * 60 { world.step() }
  expect world.collect_sheets() == [full] and world.collect_sheets().is_empty()
  expect world.studio.workshop.sheet.is_empty() and world.is_hers
}
