import shading { vec2 }
import ./art/figure { Form }
import ./art/lettering
import ./helpers/worlds {
  ask_for, bar, drag_out, draw_bar, drawn, finish, hold_pen, is_balanced, on_plate, run, run_for,
}
import ./jobs
import ./world { World }

test "the drawing doesn't fade with the plate, and has no ghost of the last one" {
  var world = World(1)
  draw_bar(edit world)
  expect on_plate(world) == bar() and 106_000 < bar().sum() < 108_000

  run(edit world, [:press(0)])
  expect drawn(world) == bar() and 97_000 < on_plate(world).sum() < 99_000

  run(edit world, [:wipe])
  draw_bar(edit world, y: 140)
  expect drawn(world) == bar(y: 140) and on_plate(world)[100 * 160 + 80] == 4
}

test "the drawing has nothing of hers, even where the light pen cuts into her work" {
  var world = World.under_way(1)
  expect drawn(world).sum() == 0
  draw_bar(edit world, y: 30, pen: :light)
  draw_bar(edit world)
  expect drawn(world) == bar() and on_plate(world).sum() > bar().sum()
}

test "a Charge all that's stopped counts as far as it got" {
  var world = World(1)
  world.accept(:order([:charge_plate]))
  run_for(edit world, 33)
  world.accept(:stop)
  expect drawn(world) == on_plate(world)
  expect drawn(world)[..99 * 160].all(charge => charge >= 18)
  expect drawn(world)[101 * 160..].all(charge => charge == 0)
}

test "the pens do nothing while a job changes the plate's charge, but work during any other" {
  var world = World(1)
  job = each(jobs.Job.charge_plate, :press(0), :wipe, :dust, :new_sheet)
  ask_for(edit world, job)
  run_for(edit world, each(0, 5))
  before = (on_plate(world), drawn(world))
  if each(false, true) {
    draw_bar(edit world)
  } else {
    drag_out(edit world, :charge, :line, vec2(40, 100), vec2(120, 100))
  }

  after = (on_plate(world), drawn(world))
  expect after == if job is :dust | :new_sheet { (bar(), bar()) } else { before }
}

test "Undo waits for a dusting, and then takes back a cut and Charge all, but moves no speck" {
  var world = World(1)
  run(edit world, [:charge_plate])
  flooded = on_plate(world)
  expect Set.of(flooded).size > 2
  drag_out(edit world, :light, :filled_oval, vec2(40, 45), vec2(120, 125))
  cut = on_plate(world)
  world.accept(:order([:dust]))
  while world.turn() == :busy {
    expect not world.can_undo()
    world.accept(:undo)
    world.step()
  }

  expect on_plate(world) == cut and cut != flooded
  dusted = copy world.studio.workshop
  for charges in [flooded, List.filled(cell_count, 0)] {
    expect world.can_undo()
    world.accept(:undo)
    expect on_plate(world) == charges and drawn(world) == charges and is_balanced(world)
    expect world.studio.workshop.on_plate == dusted.on_plate
    expect world.studio.workshop.in_air == dusted.in_air
  }

  expect not world.can_undo()
  run(edit world, [:wipe])
  expect world.studio.rack.slots.is_empty()
}

test "Undo brings back her drawing from under the player's, and leaves her alone while she works" {
  var world = World.under_way(1)
  hers = on_plate(world)
  world.accept(:undo)
  expect world.is_hers and not world.studio.queue.is_empty()

  draw_bar(edit world)
  world.accept(:undo)
  expect on_plate(world) == hers and drawn(world).sum() == 0 and not world.can_undo()
}

test "Undo can't go back past a pressing or a wipe, even one that's stopped" {
  var world = World(1)
  draw_bar(edit world)
  world.accept(:order([each(jobs.Job.press(0), :wipe)]))
  world.step()
  world.accept(:stop)
  finish(edit world)
  expect not world.can_undo()
}

test "Undo goes back through fifty marks, one at a time" {
  var world = World(1), plates = List<List<Int>>()
  for k in 0..60 {
    plates.push(on_plate(world))
    draw_bar(edit world, y: F32(k * 3), pen: if k % 3 == 2 { :light } else { :charge })
  }

  for k in reverse 10..60 {
    world.accept(:undo)
    expect on_plate(world) == plates[k] and drawn(world) == plates[k]
  }
}

test "a stroke that misses the plate isn't a mark, but one that only goes over another is" {
  var world = World(1)
  for y in [100, 100, 300] { draw_bar(edit world, y: F32(y)) }
  world.accept(:undo)
  expect on_plate(world) == bar()
  world.accept(:undo)
  expect on_plate(world).sum() == 0 and not world.can_undo()
}

test "a stroke that's held through a pressing, Charge all or Undo goes on as a new mark" {
  var world = World(1)
  hold_pen(edit world, :charge, vec2(40, 100))
  match each(0..3) {
    0 => run(edit world, [:press(0)])
    1 => run(edit world, [:charge_plate])
    else => world.accept(:undo)
  }

  before = on_plate(world)
  hold_pen(edit world, :charge, vec2(120, 100))
  expect on_plate(world) != before
  world.accept(:undo)
  expect on_plate(world) == before
}

test "a Line is the bar, cell for cell, and takes over from her" {
  var world = World(1)
  world.accept(:let_her_work)
  drag_out(edit world, :charge, :line, vec2(40, 100), vec2(120, 100))
  expect on_plate(world) == bar() and drawn(world) == bar() and world.turn() == :idle

  drag_out(edit world, :charge, :filled_box, vec2(-50, 0), vec2(-1, 100))
  world.accept(:undo)
  expect on_plate(world).sum() == 0 and world.studio.workshop.earth == 0
}

test "a frame, a disc and letters print as they were drawn" {
  var world = World(1)
  words = Form.letters(lettering.wording_of("jazz 4.70") else panic("it's refused"))
  drag_out(edit world, :charge, :box, vec2(8, 8), vec2(152, 162), radius: 1)
  drag_out(edit world, :charge, :filled_oval, vec2(40, 45), vec2(120, 125), radius: 1)
  drag_out(edit world, :charge, words, vec2(10, 170), vec2(150, 192), radius: 1)
  world.accept(:set_up(jobs.Setup { ink: :soot, electrode: 1.0 }))
  run(edit world, [:dust, :press(0)])

  inked = Set.of(world.studio.workshop.sheet[0].specks.filter_map(speck => speck.cell()))
  charges = drawn(world)

  // These are the frame's top, the middle of the disc, and the letters.
  for (top, bottom, least) in [(0, 12, 280), (75, 95, 1600), (170, 192, 500)] {
    cells = List.filled_by((bottom - top) * 160, k => top * 160 + k)
    (marked, bare) = (cells.filter(at => charges[at] == 24), cells.filter(at => charges[at] == 0))
    expect marked.size > least and marked.count(at => inked.has(at)) > marked.size * 2 / 3
    expect bare.count(at => inked.has(at)) < bare.size / 8
  }
}
