import ./helpers/worlds { bar, draw_bar, drawn, finish, jobs_left, on_plate, racked, run, run_for }
import ./world { World }

fn stencil_at(world: World, index: Int) -> Stencil { world.studio.rack.slots[index].stencil }

test "laying the drawing makes up for its fading, and it's racked at full strength" {
  var world = World(1)
  draw_bar(edit world)
  run(edit world, [:dust, :press(0)])
  faded = on_plate(world)
  expect 97_000 < faded.sum() < 99_000 and not world.can_undo()

  world.accept(:lay_drawing)
  finish(edit world)
  expect on_plate(world) == bar()

  world.accept(:undo)
  expect on_plate(world) == faded and not world.can_undo()

  run(edit world, [:wipe, :wipe])
  expect racked(world) == [bar()]
}

test "a stencil has no ghost, laying one leaves the plate's, and it isn't racked twice" {
  var world = World(1)
  for y in [60, 140] {
    draw_bar(edit world, y: F32(y))
    run(edit world, [:wipe])
  }

  (upper, lower) = (bar(y: 60), bar(y: 140))
  expect racked(world) == [lower, upper]

  run(edit world, [:lay(stencil_at(world, 1))])
  expect on_plate(world)
    == List.filled_by(160 * 200, cell => if lower[cell] > 8 { 4 } else { upper[cell] })

  run(edit world, [:wipe])
  expect racked(world) == [lower, upper]
}

test "a stencil that's removed while its job waits is still laid" {
  var world = World(1)
  draw_bar(edit world)
  run(edit world, [:wipe, :wipe])
  world.accept(:order([:dust]))
  world.accept(:order([:lay(stencil_at(world, 0))]))
  run_for(edit world, 60)
  world.accept(:remove_stencil(1))
  expect racked(world).is_empty() and on_plate(world).sum() == 0

  finish(edit world)
  expect on_plate(world) == bar()
}

test "the drawing is laid as it was when it was asked for, whatever is drawn or wiped meanwhile" {
  var world = World(1)
  draw_bar(edit world)
  world.accept(:new_sheet)
  world.accept(:order([:wipe, :wipe]))
  world.accept(:lay_drawing)
  draw_bar(edit world, y: 30)
  finish(edit world)
  expect on_plate(world) == bar() and drawn(world) == bar()
  expect racked(world).map(cells => cells.sum()) == [2 * bar().sum()]
}

test "a stencil that's stopped counts as far as it got, and one Undo takes that back" {
  var world = World(1)
  draw_bar(edit world)
  run(edit world, [:wipe, :wipe])
  world.accept(:order([:lay(stencil_at(world, 0))]))
  run_for(edit world, 33)
  world.accept(:stop)
  expect drawn(world) == on_plate(world) and drawn(world)[..99 * 160] == bar()[..99 * 160]
  expect drawn(world)[101 * 160..].sum() == 0

  world.accept(:undo)
  expect on_plate(world).sum() == 0 and racked(world) == [bar()]
}

test "her wipe racks the player's bar alone, and a whole sheet of hers adds nothing" {
  set_time_limit(5m)
  var world = World.under_way(1)
  world.accept(:take_over)
  draw_bar(edit world)
  world.accept(:let_her_work)
  world.step()
  expect racked(world) == [bar()]

  while world.studio.finished_sheets.is_empty() { world.step() }
  expect world.studio.finished_sheets[0].size == 18 and racked(world) == [bar()]
}

test "laying takes over from her, and removing a stencil doesn't" {
  var world = World(1)
  draw_bar(edit world)
  world.accept(:let_her_work)
  world.step()
  kept = stencil_at(world, 0)
  world.accept(:remove_stencil(1))
  expect world.turn() == :hers and racked(world).is_empty()

  world.accept(:order([:lay(kept)]))
  expect world.turn() == :busy and jobs_left(world) == 1
}

test "a wipe that's stopped halfway has racked the whole drawing, and the next adds nothing" {
  var world = World(1)
  for y in [40, 160] { draw_bar(edit world, y: F32(y)) }
  world.accept(:order([:wipe]))
  run_for(edit world, 39)
  world.accept(:stop)
  (upper, lower) = (40 * 160 + 80, 160 * 160 + 80)
  expect on_plate(world)[upper] == 4 and on_plate(world)[lower] == 24
  expect drawn(world).sum() == 0 and not world.can_undo()
  kept = racked(world)
  expect kept.map(cells => (cells[upper], cells[lower])) == [(24, 24)]

  run(edit world, [:wipe])
  expect racked(world) == kept
}
