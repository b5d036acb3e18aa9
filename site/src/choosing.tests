// What choosing a jar or turning a dial does to the jobs that have already been asked for.
import shading { vec2 }
import test_tabs { wait }
import ./hand { Hand }
import ./helpers/ledgers { strip_width }
import ./helpers/looks { color_at, is_pink, shows_below }
import ./helpers/pages { open_studio, point_at, redraw }
import ./helpers/studios { Percent }
import ./helpers/worlds { ask_for, draw_bar, finish, jobs_left, run, run_for, stamps_printed }
import ./jobs { Job, Setup }
import ./physics/pens { Nib }
import ./rules/accounts
import ./rules/powder { Ink }
import ./world { World }

fn has_left_jar(world: World, ink: Ink) -> Int { world.studio.workshop.puffed.count(ink) }

test "the next color and Electrode can be chosen during a dusting, and don't change its print" {
  set_time_limit(3m)
  var world = World(1)
  world.accept(:order([:charge_plate]))
  world.accept(:set_up(Setup { ink: :yellow, electrode: 1.0 }))
  world.accept(:order([:dust, :press(0), :wipe]))
  while has_left_jar(world, :yellow) == 0 { world.step() }
  run_for(edit world, 60)

  var undisturbed = copy world
  world.accept(:set_up(Setup { ink: :blue, electrode: 0.0 }))
  finish(edit world)
  finish(edit undisturbed)
  expect has_left_jar(world, :blue) == 0
  expect world.studio.workshop.sheet == undisturbed.studio.workshop.sheet
  expect world.studio.workshop.sheet[0].specks.size > 20_000
  expect world.studio.choices.setup == Setup { ink: :blue, electrode: 0.0 }
}

test "a pressing that's waiting keeps its Pull, and the next one has the new Pull" {
  set_time_limit(3m)
  var world = World(1)
  draw_bar(edit world)
  world.accept(:set_up(Setup { ink: :blue }))
  world.accept(:order([:dust, :press(0)]))
  run_for(edit world, 60)

  var undisturbed = copy world
  world.accept(:set_up(Setup { ink: :blue, pull: 0.0, stamp: 1 }))
  world.accept(:order([:dust, :press(1)]))
  finish(edit world)
  finish(edit undisturbed)
  sheet = world.studio.workshop.sheet
  expect sheet[0].specks.size > 5000 and sheet[1].specks.size < sheet[0].specks.size / 5
  expect sheet[0] == undisturbed.studio.workshop.sheet[0]
}

// This ends a second into the dusting of the second stamp.
fn choose_pink_during_green_run() -> World {
  var world = World(1)
  world.accept(:order([:charge_plate]))
  world.accept(:set_up(Setup { ink: :green }))
  world.accept(:order(jobs.run_off()))
  while world.studio.choices.setup.stamp == 0 { world.step() }
  run_for(edit world, 60)
  world.accept(:set_up(Setup { ..world.studio.choices.setup, ink: :pink }))
  world.accept(:order([:dust]))
  world
}

test "Run off six keeps its jar for all six stamps, and the dusting that follows has the next" {
  set_time_limit(5m)
  var world = choose_pink_during_green_run()
  while jobs_left(world) > 1 { world.step() }
  sheet = copy world.studio.workshop.sheet
  expect sheet.map(pressed => pressed.specks.count(speck => speck.ink != :green)) == [0; 6]
  expect sheet.all(pressed => pressed.specks.size > 1000)

  green = has_left_jar(world, :green)
  finish(edit world)
  expect has_left_jar(world, :green) == green and has_left_jar(world, :pink) > 20_000
  expect world.studio.choices.setup.ink == :pink
}

test "the puffer in the player's hand pours the chosen jar, while a job pours its own" {
  set_time_limit(3m)
  var world = choose_pink_during_green_run()
  green = has_left_jar(world, :green)
  world.accept(:point(Hand {
    tool: :puffer,
    nib: Nib { at: vec2(80, 50), radius: 4 },
    is_down: true,
  }))

  run_for(edit world, 10)
  expect has_left_jar(world, :pink) == 10 * 150 and has_left_jar(world, :green) > green
}

data Choice { ink: Ink, electrode: Percent, pull: Percent }

fn setup_of(choice: Choice) -> Setup {
  Setup {
    ink: choice.ink,
    electrode: F64(choice.electrode) / 100.0,
    pull: F64(choice.pull) / 100.0,
  }
}

table Chore | job: Job {
  charge    | :charge_plate
  dust      | :dust
  press     | :press(0)
  wipe      | :wipe
  new_sheet | :new_sheet
}

// The first dusting leaves powder on the plate and in the air, for any later job to disturb.
test "whatever is chosen later, each job does just what it would have, and moves no jar or dial" (
  first: Choice,
  asked: [(Choice, Chore); 3],
  later: [Choice; 7],
) {
  set_time_limit(5m)
  var world = World(1)
  world.accept(:set_up(setup_of(first)))
  world.accept(:order([:charge_plate, :dust]))
  for (choice, chore) in asked {
    world.accept(:set_up(setup_of(choice)))
    ask_for(edit world, chore.job)
  }

  var undisturbed = copy world, steps = 0
  finish(edit undisturbed)
  while world.turn() == :busy {
    chosen = setup_of(later[steps % later.size])
    world.accept(:set_up(chosen))
    world.step()
    expect world.studio.choices.setup == chosen
    steps += 1
  }

  // The counts come first, since they're easier to read when they differ.
  expect accounts.of(world.studio.workshop) == accounts.of(undisturbed.studio.workshop)
  expect world.studio.workshop == undisturbed.studio.workshop
}

test "a dusting's puffer keeps its color, while the player's and the toolbar show the next"
    with test_tabs {
  set_time_limit(5m)
  tab = open_studio()
  tab.type("Electrode", "1")
  for button in ["Yellow", "Dust all", "Press"] { tab.click(button) }
  wait(1s)
  tab.click("Pink")
  tab.type("Electrode", "0")
  point_at(tab, vec2(110, 120))
  wait(280ms)
  redraw(tab)
  expect is_pink(color_at(tab, vec2(131, 95)))
  expect shows_below(tab, vec2(39, 40), 30, bulb => bulb.r > 170 and bulb.g > bulb.b + 70)

  wait(5s)
  expect tab.is_visible("Let her print")
  expect tab.attribute("Pink", "aria-pressed") == "true" and tab.value("Electrode") == "0"
  expect strip_width(tab, :tray, :pink) == 0 and strip_width(tab, :tray, :yellow) > 0
}

test "two colors that are asked for before any step each print just these specks" {
  set_time_limit(3m)
  var world = World(1)
  draw_bar(edit world)
  world.accept(:set_up(Setup { ink: :soot }))
  world.accept(:order([:dust, :press(0), :wipe, :wipe, :charge_plate]))
  world.accept(:set_up(Setup { ink: :pink, electrode: 0.7 }))
  run(edit world, [:dust, :press(0)])
  expect stamps_printed(world) == [0, 0] and world.studio.workshop.puffed.total() == 82_675
  expect world.studio.workshop.sheet.map(print => print.specks.size) == [7250, 33_346]
}
