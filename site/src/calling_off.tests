// What Stop does to a pressing that's under way, and what the page shows of that.
import shading { vec2 }
import test_tabs { BrowserTab, becomes_true, wait }
import ./helpers/ledgers { empty_row, read_ledger }
import ./helpers/looks { color_at, is_paper, is_pink, shows_below }
import ./helpers/pages {
  FixedSeed, drag_bar, on_stamp, open_studio, redraw, restart_gpu, says_called_off,
}
import ./helpers/worlds {
  bar, draw_bar, drawn, finish, jobs_left, on_plate, run, run_for, stamps_printed,
}
import ./jobs { Setup }
import ./opening { Seeds }
import ./rules/accounts
import ./rules/paper { Impression, Slip, Stamp }
import ./rules/powder { Speck }
import ./world { World }

with Seeds = FixedSeed { seed: 7 }

// These are in steps, of which there are 60 to a second.
const half_a_second = 30
const roller_halfway = 57
const heat_comes = 93

fn dust(edit world: World) {
  run(edit world, [:dust])
  while not world.studio.workshop.in_air.is_empty() { world.step() }
}

fn dusted_bar() -> World {
  var world = World(1)
  draw_bar(edit world)
  dust(edit world)
  world
}

fn press_for(edit world: World, steps: Int, stamp: Stamp = 0) {
  world.accept(:order([:press(stamp)]))
  run_for(edit world, steps)
}

fn stop_and_wait(edit world: World) {
  world.accept(:stop)
  run_for(edit world, half_a_second)
  expect world.turn() == :idle and world.studio.queue.pressing() is none
}

fn is_in_lower_half(speck: Speck) -> Bool { speck.y >= 100 * 256 }

// How many specks a print has in the upper half of the plate, and in the lower.
fn halves_of(print: Impression) -> (Int, Int) {
  lower = print.specks.count(is_in_lower_half)
  (print.specks.size - lower, lower)
}

// This allows for the fading of a second copy.
fn has_whole_bar(print: Impression) -> Bool {
  (upper, lower) = halves_of(print)
  upper > 3000 and lower > 3000
}

test "a pressing that's stopped as the stamp lifts changes nothing, but can't be undone past" {
  var world = dusted_bar()
  before = copy world.studio.workshop
  expect world.can_undo()
  press_for(edit world, 15)
  stop_and_wait(edit world)
  expect world.studio.workshop == before and not world.can_undo()
}

test "stopped halfway, its powder goes in the tray, and the bar can be dusted and pressed again" {
  var world = dusted_bar()
  before = copy world.studio.workshop
  press_for(edit world, roller_halfway)
  (drawn_off, left) = (world.studio.workshop.loose.size, copy world.studio.workshop.on_plate)
  expect 4300 < drawn_off < 4700
  stop_and_wait(edit world)

  counted = accounts.of(world.studio.workshop)
  expect counted.tray.powder.total() == before.tray.total() + drawn_off
  expect counted.paper.powder.total() == 0 and counted.paper.charge == 0
  expect world.studio.workshop.on_plate == left and stamps_printed(world).is_empty()
  expect left.filter(is_in_lower_half) == before.on_plate.filter(is_in_lower_half)
  expect on_plate(world) == bar() and drawn(world) == bar()

  run(edit world, [:dust, :press(1)])
  expect stamps_printed(world) == [1] and has_whole_bar(world.studio.workshop.sheet[0])
}

test "a second color that's called off leaves the first speck for speck, and the rack alone" {
  var world = World(1)
  draw_bar(edit world)
  world.accept(:set_up(Setup { ink: :blue }))
  run(edit world, [:dust, :press(0), :wipe, :wipe])
  world.accept(:set_up(Setup { ink: :yellow }))
  run(edit world, [:charge_plate, :dust])
  before = copy world.studio
  press_for(edit world, roller_halfway)
  expect world.studio.workshop.loose.count(speck => speck.ink == :yellow) > 1000
  stop_and_wait(edit world)
  expect world.studio.workshop.sheet == before.workshop.sheet and stamps_printed(world) == [0]
  expect world.studio.drawing.picture == before.drawing.picture
  expect world.studio.rack == before.rack and before.rack.slots.size == 1
}

test "Run off six that's stopped on the third stamp leaves the first two printed" {
  set_time_limit(3m)
  var world = World(1)
  draw_bar(edit world)
  world.accept(:order(jobs.run_off()))
  while world.studio.queue.job() is not some(:press(2)) { world.step() }
  printed = copy world.studio.workshop.sheet
  run_for(edit world, roller_halfway)
  stop_and_wait(edit world)
  expect world.studio.workshop.sheet == printed
  expect stamps_printed(world) == [0, 1] and printed.all(has_whole_bar)
}

test "a pressing that's asked for at once waits for the stamp to go back, and gets what was left" {
  var world = dusted_bar()
  press_for(edit world, roller_halfway)
  world.accept(:stop)
  world.accept(:set_up(Setup { stamp: 1 }))
  press_for(edit world, 20, stamp: 1)
  expect world.studio.queue.pressing()?.stamp == 0 and jobs_left(world) == 2

  finish(edit world)
  (upper, lower) = halves_of(world.studio.workshop.sheet[0])
  expect stamps_printed(world) == [1] and upper < 200 and lower > 4300
}

test "stopping again only drops the jobs that are waiting" {
  var world = dusted_bar()
  press_for(edit world, roller_halfway)
  world.accept(:stop)
  var undisturbed = copy world
  while undisturbed.turn() == :busy {
    world.accept(:order([:wipe]))
    world.accept(:stop)
    world.step()
    undisturbed.step()
    expect world.turn() == undisturbed.turn()
  }

  expect world.studio.workshop == undisturbed.studio.workshop
}

test "a pressing that's called off doesn't make her sheet the player's" {
  set_time_limit(3m)
  var world = World.under_way(1)
  hers = copy world.studio.workshop.sheet
  world.accept(:take_over)
  press_for(edit world, 15, stamp: world.studio.choices.setup.stamp)
  stop_and_wait(edit world)
  world.accept(:let_her_work)
  while world.studio.workshop.sheet == hers { world.step() }
  expect world.studio.workshop.sheet[..hers.size] == hers and stamps_printed(world).last() == 3
  expect world.collect_sheets().is_empty()
}

test "her pressing prints as it would have, though the player takes over and stops" {
  set_time_limit(3m)
  var world = World.under_way(1)
  while world.studio.queue.job() is not some(:press(_)) { world.step() }
  run_for(edit world, roller_halfway)
  var undisturbed = copy world
  while undisturbed.studio.queue.pressing() is not none { undisturbed.step() }

  world.accept(:take_over)
  world.accept(:order([:press(0)]))
  world.accept(:stop)
  finish(edit world)
  expect world.studio.workshop == undisturbed.studio.workshop and stamps_printed(world).last() == 3
}

test "taking over doesn't call off a pressing of the player's" {
  var world = World(1)
  press_for(edit world, 15)
  world.accept(:let_her_work)
  world.accept(:take_over)
  finish(edit world)
  expect stamps_printed(world) == [0]
}

test "Stop calls off a pressing until the heat has fixed it, and after that changes nothing" {
  set_time_limit(5m)
  var undisturbed = dusted_bar(), printed = copy undisturbed
  run(edit printed, [:press(0)])
  undisturbed.accept(:order([:press(0)]))
  for steps in 0..150 {
    var world = copy undisturbed
    if steps < heat_comes {
      stop_and_wait(edit world)
      (now, was) = (world.studio.workshop, undisturbed.studio.workshop)
      expect now.sheet.is_empty() and now.loose.is_empty() and now.paper_charges.sum() == 0
      expect now.on_plate == was.on_plate and now.plate_charges == was.plate_charges
      expect now.tray.total() == was.tray.total() + was.loose.size
    } else {
      expect world.studio.workshop.sheet.size == 1
      world.accept(:stop)
      run_for(edit world, 149 - steps)
      expect world.turn() == :busy
      world.step()
      expect world.turn() == :idle and world.studio.workshop == printed.studio.workshop
    }

    undisturbed.step()
  }
}

test "a pressing that isn't called off prints just these specks of the bar" {
  var world = dusted_bar()
  run(edit world, [:press(0)])
  print = world.studio.workshop.sheet[0]
  expect print.slip == Slip { right: -70, down: 75 } and print.specks.size == 9168
  expect print.specks.sum(speck => Int(speck.x) + speck.y) == 423_820_373
  expect on_plate(world).sum() == 97_992
}

fn open_with_dusted_bar() -> BrowserTab {
  tab = open_studio()
  drag_bar(tab)
  tab.click("Dust all")
  wait(4s)
  expect becomes_true(30s, () => read_ledger(tab).air == empty_row)
  tab
}

test "Stop puts a lifting stamp back within half a second, and says so just until then"
    with test_tabs {
  set_time_limit(5m)
  tab = open_with_dusted_bar()
  before = read_ledger(tab)
  tab.click("Press")
  wait(250ms)
  tab.click("Stop")
  for _ in 0..7 {
    wait(70ms)
    expect says_called_off(tab) == tab.is_visible("Stop")
  }

  expect tab.is_visible("Let her print") and tab.is_disabled("Undo") and read_ledger(tab) == before
}

// The roller is paler than usual, since it's fading. This looks to the right of the bar.
fn shows_roller(tab: BrowserTab, row: F32) -> Bool {
  shows_below(tab, vec2(150, row), 4, rubber => rubber.r > rubber.g + 25)
}

// How many of 40 places along a row of the bar are pink.
fn pink_along(tab: BrowserTab, row: F32) -> Int {
  List.filled_by(40, k => color_at(tab, vec2(F32(40 + k * 2), row))).count(is_pink)
}

test "the stamp slides back blank from under the roller, and the plate keeps the bar's lower half"
    with test_tabs {
  set_time_limit(5m)
  tab = open_with_dusted_bar()
  tab.click("Press")
  wait(950ms)
  tab.click("Stop")
  redraw(tab)
  expect says_called_off(tab) and is_paper(color_at(tab, vec2(80, 60)))
  expect shows_roller(tab, 97)

  // It's between the plate and the sheet now.
  redraw(tab, duration: 135ms)
  expect not is_paper(color_at(tab, vec2(80, 60))) and is_paper(color_at(tab, vec2(180, 60)))
  expect shows_roller(tab, 97) and not shows_roller(tab, 115)

  redraw(tab, duration: 290ms)
  expect tab.is_visible("Let her print") and read_ledger(tab).paper == empty_row

  // A roller always leaves the most stubborn specks behind.
  expect pink_along(tab, 88) < 10 and pink_along(tab, 112) > 30

  for key in ["s", "d", "p"] { tab.press(key) }
  wait(6500ms)
  restart_gpu(tab)
  expect not shows_below(tab, on_stamp(0, 0, vec2(80, 70)), 30, color => not is_paper(color))
  for top in [76, 104] {
    expect shows_below(tab, on_stamp(1, 0, vec2(80, F32(top))), 10, color => is_pink(color))
  }
}

test "a pressing of hers is finished though it's stopped" {
  var world = World.under_way(1)
  while world.studio.workshop.loose.is_empty() { world.step() }
  world.accept(:stop)
  run_for(edit world, 150)
  expect stamps_printed(world).last() == 3 and world.studio.workshop.loose.is_empty()
  expect world.studio.queue.is_empty() and world.studio.workshop.paper_charges.sum() == 0
}
