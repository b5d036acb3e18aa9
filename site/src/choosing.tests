// What choosing a jar or turning a dial does to the jobs that have already been asked for.
import shading { vec2 }
import ./jobs { Setup }
import ./physics/pens { Nib }
import ./rules/powder { Ink }
import ./studio { Hand }
import ./world { World }

fn run_for(edit world: World, steps: Int) {
  for _ in 0..steps { world.step() }
}

fn finish(edit world: World) {
  while world.turn() == :busy { world.step() }
}

fn has_left_jar(world: World, ink: Ink) -> Int { world.studio.workshop.puffed.count(ink) }

test "the next color and Electrode can be chosen during a dusting, and don't change its print" {
  set_time_limit(3m)
  var world = World(1)
  world.accept(:order([:charge_plate]))
  world.accept(:set_up(Setup { ink: :yellow, electrode: 1.0 }))
  world.accept(:order([:dust, :press(0), :wipe]))
  while has_left_jar(world, :yellow) == 0 { world.step() }
  run_for(edit world, 60)

  var undisturbed = copy world
  world.accept(:set_up(Setup { ink: :blue, electrode: 0.0 }))
  finish(edit world)
  finish(edit undisturbed)
  expect has_left_jar(world, :blue) == 0
  expect world.studio.workshop.sheet == undisturbed.studio.workshop.sheet
  expect world.studio.workshop.sheet[0].specks.size > 20_000
  expect world.studio.setup == Setup { ink: :blue, electrode: 0.0 }
}

test "a pressing that's waiting keeps its Pull, and the next one has the new Pull" {
  set_time_limit(3m)
  var world = World(1)
  for x in [40, 120] {
    nib = Nib { at: vec2(F32(x), 100), radius: 20 }
    world.accept(:point(Hand { tool: :pen(:charge), nib, is_down: true }))
  }

  world.accept(:withdraw)
  world.accept(:set_up(Setup { ink: :blue }))
  world.accept(:order([:dust, :press(0)]))
  run_for(edit world, 60)

  var undisturbed = copy world
  world.accept(:set_up(Setup { ink: :blue, pull: 0.0, stamp: 1 }))
  world.accept(:order([:dust, :press(1)]))
  finish(edit world)
  finish(edit undisturbed)
  sheet = world.studio.workshop.sheet
  expect sheet[0].specks.size > 5000 and sheet[1].specks.size < sheet[0].specks.size / 5
  expect sheet[0] == undisturbed.studio.workshop.sheet[0]
}

// This ends a second into the dusting of the second stamp.
fn choose_pink_during_green_run() -> World {
  var world = World(1)
  world.accept(:order([:charge_plate]))
  world.accept(:set_up(Setup { ink: :green }))
  world.accept(:order(jobs.run_off()))
  while world.studio.setup.stamp == 0 { world.step() }
  run_for(edit world, 60)
  world.accept(:set_up(Setup { ..world.studio.setup, ink: :pink }))
  world.accept(:order([:dust]))
  world
}

test "Run off six keeps its jar for all six stamps, and the dusting that follows has the next" {
  set_time_limit(5m)
  var world = choose_pink_during_green_run()
  while world.studio.jobs.size > 1 { world.step() }
  sheet = copy world.studio.workshop.sheet
  expect sheet.map(pressed => pressed.specks.count(speck => speck.ink != :green)) == [0; 6]
  expect sheet.all(pressed => pressed.specks.size > 1000)

  green = has_left_jar(world, :green)
  finish(edit world)
  expect has_left_jar(world, :green) == green and has_left_jar(world, :pink) > 20_000
  expect world.studio.setup.ink == :pink
}

test "the puffer in the player's hand pours the chosen jar, while a job pours its own" {
  set_time_limit(3m)
  var world = choose_pink_during_green_run()
  green = has_left_jar(world, :green)
  world.accept(:point(Hand {
    tool: :puffer,
    nib: Nib { at: vec2(80, 50), radius: 4 },
    is_down: true,
  }))

  run_for(edit world, 10)
  expect has_left_jar(world, :pink) == 10 * 150 and has_left_jar(world, :green) > green
}
