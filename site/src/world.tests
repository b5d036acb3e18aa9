import shading { vec2 }
import ./hand { Tool }
import ./helpers/studios { skip_jobs }
import ./helpers/worlds { draw_bar, is_balanced, run, run_for, stamps_printed }
import ./physics/pens { Nib }
import ./rules/paper { Stamp }
import ./rules/powder { Ink }

fn hand(is_down: Bool) -> Input {
  :point(Hand { tool: :pen(:charge), nib: Nib { at: vec2(80, 80), radius: 3 }, is_down })
}

test "the world opens with three layers on each stamp of the top row, and a charged plate" {
  world = World.under_way(1)
  expect stamps_printed(world) == [0, 1, 2, 0, 1, 2, 0, 1, 2]
  expect world.studio.workshop.sheet.all(impression => impression.specks.size > 1000)
  expect world.studio.workshop.plate_charges.count(charge => charge > 15) > 2000
}

test "a passing hand doesn't stop her, but a touch does" {
  var world = World.under_way(1)
  world.accept(hand(false))
  world.step()
  expect world.is_hers and not world.studio.queue.is_empty()

  world.accept(hand(true))
  world.step()
  expect not world.is_hers and world.studio.queue.is_empty()
}

test "while she works, the jars and dials follow her, and each of her jobs uses them" {
  set_time_limit(3m)
  var world = World.under_way(1), setups = List<Setup>()
  while setups.size < 3 {
    world.step()
    if world.studio.queue.job() is some(:dust | :press(_)) {
      expect world.studio.working_setup() == world.studio.choices.setup
      if not setups.has(world.studio.choices.setup) { setups.push(world.studio.choices.setup) }
    }
  }

  expect setups.map(setup => Int(setup.stamp)) == [3, 4, 5]
  expect setups[0].electrode != setups[1].electrode or setups[0].pull != setups[1].pull
}

test "when no row is blank, she hands over the sheet just as it was and starts another" {
  var world = World.under_way(1)
  skip_jobs(edit world.studio)
  full = copy world.studio.workshop.sheet
  run_for(edit world, 8 * 60)
  expect world.collect_sheets() == [full] and world.collect_sheets().is_empty()
  expect world.studio.workshop.sheet.is_empty() and world.is_hers
}

test "she keeps off the sheet of a stamp that the player is still pressing when she's asked back" {
  set_time_limit(3m)
  var world = World(1)
  stamp: Stamp = each(1, 5)
  world.accept(:order([:move_to(stamp), :press(stamp)]))
  run_for(edit world, each(0, 60))
  world.accept(:let_her_work)
  while world.studio.queue.job() is not some(:wipe) { world.step() }
  skip_jobs(edit world.studio)
  expect stamps_printed(world) == [0, 1, 2, 0, 1, 2, 0, 1, 2]
  expect world.collect_sheets().map(sheet => sheet.map(pressed => pressed.stamp)) == [[stamp]]
}

test "a pressing on top of hers makes the sheet the player's, though it still has a blank row" {
  set_time_limit(3m)
  var world = World.under_way(1)
  expect not paper.is_players(world.studio.workshop.sheet)
  run(edit world, [:press(1)])
  pressed = copy world.studio.workshop.sheet
  expect pressed.size == 10 and paper.is_players(pressed)

  let_her_print(edit world)
  expect stamps_printed(world) == [0] and world.collect_sheets() == [pressed]
  expect not paper.is_players(world.studio.workshop.sheet)
}

// Asks her back, and waits for her first print, on whichever sheet that is.
fn let_her_print(edit world: World) {
  world.accept(:let_her_work)
  while world.studio.queue.job() is not some(:dust) { world.step() }
  while world.studio.queue.pressing() is none { world.step() }
  while world.studio.queue.pressing() is not none { world.step() }
}

test "she puts a sheet that the player has pressed in the album, and begins on the next" {
  set_time_limit(3m)
  var world = World(1)
  draw_bar(edit world, radius: 4)
  run(edit world, [:dust, :press(0)])
  pressed = copy world.studio.workshop.sheet
  expect pressed.size == 1 and pressed[0].specks.size > 1000

  let_her_print(edit world)
  expect stamps_printed(world) == [0]
  expect world.collect_sheets() == [pressed]
}

test "if the player has only drawn, she wipes the plate and prints on the same sheet" {
  set_time_limit(3m)
  var world = World(1)
  draw_bar(edit world, radius: 4)
  world.accept(:let_her_work)
  world.step()
  while world.studio.queue.job() is some(:wipe) { world.step() }
  expect world.studio.workshop.plate_charges.all(charge => charge <= 4)

  while world.studio.workshop.sheet.is_empty() { world.step() }
  expect stamps_printed(world) == [0] and world.collect_sheets().is_empty()
}

test "Run off six prints each stamp once, though another is marked meanwhile" {
  var world = World(1)
  world.accept(:order(jobs.run_off()))
  run_for(edit world, 30)
  world.accept(:set_up(Setup { stamp: 4 }))
  skip_jobs(edit world.studio)
  expect stamps_printed(world) == [0, 1, 2, 3, 4, 5]
}

// Something that a player might do, anywhere on the desk and at any moment.
type Move =
  | drag(tool: Tool, x: u8, y: u8, size: u8)
  | let_go
  | turn_dials(ink: Ink, electrode: u8, pull: u8, stamp: Stamp)
  | charge
  | dust
  | press(Stamp)
  | wipe
  | new_sheet
  | stop
  | let_her_work

fn input_for(move: Move) -> Input {
  match move {
    :drag(tool, x, y, size) => {
      nib = Nib { at: vec2(F32(x), F32(y)) - 40, radius: 1 + F32(size) / 255 * 19 }
      :point(Hand { tool, nib, is_down: true })
    }
    :let_go => :withdraw
    :turn_dials(ink, electrode, pull, stamp) =>
      :set_up(Setup { ink, electrode: F64(electrode) / 255.0, pull: F64(pull) / 255.0, stamp })
    :charge => :order([:charge_plate])
    :dust => :order([:dust])
    :press(stamp) => :order([:press(stamp)])
    :wipe => :order([:wipe])
    :new_sheet => :new_sheet
    :stop => :stop
    :let_her_work => :let_her_work
  }
}

type Pause = Int where 0 <= it <= 60

test "however the player interrupts, the books balance and no powder is left unfixed" (
  moves: [(Move, Pause); 6],
) {
  set_time_limit(3m)
  var world = World(1)
  for turn in moves {
    world.accept(input_for(turn.0))
    run_for(edit world, turn.1)
  }

  world.accept(:stop)
  while world.turn() != :idle { world.step() }
  expect world.studio.workshop.loose.is_empty() and world.studio.workshop.paper_charges.sum() == 0
  expect is_balanced(world)
}

fn specks_on(sheet: [Impression]) -> Int { sheet.sum(print => print.specks.size) }

test "left alone with seed 7, she finishes just this sheet, in just this step" {
  set_time_limit(5m)
  var world = World.under_way(7)
  expect world.studio.workshop.sheet.size == 9 and specks_on(world.studio.workshop.sheet) == 149_864
  run_for(edit world, 4100)
  expect world.collect_sheets().is_empty()

  world.step()
  [sheet] = world.collect_sheets() else panic("she hands over one sheet")
  expect sheet.size == 18 and specks_on(sheet) == 296_225
  expect sheet.sum(print => print.specks.sum(speck => Int(speck.x) + speck.y)) == 12_955_694_370
  expect world.studio.workshop.puffed.total() == 536_363
  expect world.studio.workshop.tray.total() == 231_542
}
