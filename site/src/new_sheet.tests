// Where the marker goes when New sheet is asked for, and when that's stopped.
import test_tabs { wait }
import ./helpers/looks { marked_stamps }
import ./helpers/pages { click_stamp, open_studio, print_bar }
import ./helpers/worlds { draw_bar, finish, jobs_left, run, run_for, stamps_printed }
import ./jobs { Setup }
import ./world { World }

test "a New sheet that's stopped puts the marker back, unless it has been moved" with test_tabs {
  set_time_limit(5m)
  tab = open_studio()
  print_bar(tab)
  click_stamp(tab, 1)
  for asked in [["Dust all", "New sheet"][..], ["Dust all", "New sheet", "New sheet"][..]] {
    for button in asked { tab.click(button) }
    wait(1s)
    expect marked_stamps(tab) == [0]
    tab.click("Stop")
    expect marked_stamps(tab) == [1]
  }

  tab.click("New sheet")
  wait(500ms)
  tab.press("escape")
  expect marked_stamps(tab) == [1]

  for button in ["Dust all", "New sheet"] { tab.click(button) }
  click_stamp(tab, 4)
  tab.click("Stop")
  expect marked_stamps(tab) == [4]
}

test "the marker goes back after a new jar, but not after two clicks that move it" with test_tabs {
  set_time_limit(5m)
  tab = open_studio()
  click_stamp(tab, 1)
  for (clicks, after_stop) in [([0][..], 1), ([4, 0][..], 0)] {
    for button in ["Dust all", "New sheet"] { tab.click(button) }
    for stamp in clicks { click_stamp(tab, stamp) }
    for button in ["Blue", "Stop"] { tab.click(button) }
    expect marked_stamps(tab) == [after_stop] and tab.attribute("Blue", "aria-pressed") == "true"
  }
}

test "Stop puts the marker back during Run off six, unless that has gone on to the next stamp" {
  set_time_limit(3m)
  (seconds, marked, printed) = each((1, 1, [0][..]), (6, 2, [0, 1][..]))
  var world = World(1)
  draw_bar(edit world)
  world.accept(:order(jobs.run_off()))
  while world.studio.choices.setup.stamp != 1 { world.step() }
  run_for(edit world, 60)
  world.accept(:new_sheet)
  expect world.studio.choices.setup.stamp == 0

  run_for(edit world, seconds * 60)
  world.accept(:stop)
  finish(edit world)
  expect world.studio.choices.setup.stamp == marked and stamps_printed(world) == printed
  expect world.collect_sheets().is_empty()
}

fn press_marked(edit world: World) {
  run(edit world, [:dust, :press(world.studio.choices.setup.stamp)])
}

test "the next color goes where the marker was, or on the next sheet's first stamp if nothing's stopped" {
  set_time_limit(3m)
  var world = World(1)
  draw_bar(edit world)
  press_marked(edit world)
  first = copy world.studio.workshop.sheet[0]
  world.accept(:set_up(Setup { ink: :blue, stamp: 1 }))
  world.accept(:order([:dust]))
  world.accept(:new_sheet)
  run_for(edit world, 60)
  world.accept(:stop)
  press_marked(edit world)
  printed = copy world.studio.workshop.sheet
  expect printed.size == 2 and printed[0] == first and printed[1].stamp == 1

  world.accept(:new_sheet)
  press_marked(edit world)
  expect world.collect_sheets() == [printed]
  expect world.studio.workshop.sheet.map(print => (print.stamp, print.specks.size > 1000))
    == [(0, true)]
}

// With few stamps, the marker is often moved back to where it was.
type NearStamp = Int where 0 <= it < 3
type Steps = Int where 0 <= it <= 70

// `job_moves_marker` is what Run off six does before each stamp.
type Move =
  | new_sheet
  | click(NearStamp)
  | choose_jar
  | job_moves_marker(NearStamp)
  | press
  | wait(Steps)
  | stop

// The slow model has one of these for each job. Only a New sheet has a `marker_before`.
data Asked { marker_before: Int? = none, moves_to: Int? = none, is_moved_since: Bool = false }

data Model { marker: Int = 0, jobs: List<Asked> = [] }

fn Model.move_marker(edit self, stamp: Int) {
  if stamp == @marker { return }
  @marker = stamp
  for edit job in @jobs { job.is_moved_since = true }
}

fn Model.drop_jobs(edit self, kept: Int) {
  for job in reverse @jobs[kept..] {
    if job.marker_before is some(stamp) and not job.is_moved_since { @marker = stamp }
  }

  @jobs.truncate(kept)
}

fn make(move: Move, edit world: World, edit model: Model) {
  match move {
    :new_sheet => {
      world.accept(:new_sheet)
      model.jobs.push(Asked { marker_before: model.marker })
      model.marker = 0
    }
    :click(stamp) => {
      world.accept(:set_up(Setup { ..world.studio.choices.setup, stamp }))
      model.move_marker(stamp)
    }
    :choose_jar => world.accept(:set_up(Setup { ..world.studio.choices.setup, ink: :blue }))
    :job_moves_marker(stamp) => {
      world.accept(:order([:move_to(stamp)]))
      model.jobs.push(Asked { moves_to: stamp })
    }
    :press => {
      world.accept(:order([:press(world.studio.choices.setup.stamp)]))
      model.jobs.push(Asked {})
    }
    :wait(steps) => for _ in 0..steps {
      world.step()
      if model.jobs.first()?.moves_to is some(stamp) { model.move_marker(stamp) }
      if jobs_left(world) < model.jobs.size { model.jobs.remove(0) }
    }
    :stop => {
      world.accept(:stop)
      model.drop_jobs(jobs_left(world))
    }
  }
}

test "Stop puts the marker back for each New sheet that it drops, from the latest" (
  moves: [Move; 16],
) {
  set_time_limit(3m)
  var world = World(1), model = Model {}
  for move in moves {
    make(move, edit world, edit model)
    expect world.studio.choices.setup.stamp == model.marker

    var stopped = copy world, expected = copy model
    make(:stop, edit stopped, edit expected)
    expect stopped.studio.choices.setup.stamp == expected.marker
  }
}
