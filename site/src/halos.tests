// What an earlier print does to a later color. Places are on the paper, since that's what is seen.
import shading { Vec2, saturate, vec2 }
import test_tabs { BrowserTab, wait }
import ./helpers/looks { color_at }
import ./helpers/pages { drag, on_stamp, open_studio, redraw }
import ./helpers/studios { Percent, run_jobs, skip_jobs }
import ./jobs { Job, Setup }
import ./physics/pens { Nib }
import ./art/sketch { Segment }
import ./rules/paper { Stamp }
import ./studio { Studio }

fn line(from: Vec2, to: Vec2, radius: F32) -> Segment {
  Segment { pen: :charge, from: Nib { at: from, radius }, to: Nib { at: to, radius } }
}

// Prints the segments in soot on the first stamp, and then has pink all over the plate.
fn ready_to_flood(segments: List<Segment>) -> Studio {
  var studio = Studio(1)
  run_jobs(edit studio, [
    :set_up(Setup { ink: :soot }),
    :draw(segments),
    :dust,
    :press(0),
    :wipe,
    :wipe,
  ])
  run_jobs(edit studio, [:charge_plate, :set_up(Setup { ink: :pink, electrode: 0.7 }), :dust])
  studio
}

// Where the specks of a pressing would lie, in cells, if the first print hadn't slipped.
fn pressed(take studio: Studio, jobs: [Job]) -> List<Vec2> {
  origin = studio.workshop.sheet[0].slip
  studio.order(jobs)
  skip_jobs(edit studio)
  print = studio.workshop.sheet.last() else panic("the jobs end with a pressing")
  (right, down) = (print.slip.right - origin.right, print.slip.down - origin.down)
  print.specks.map(speck => vec2(F32(speck.x + right), F32(speck.y + down)) / 256)
}

// One and the same pressing, on the sheet as it is and on a blank one.
data Comparison { over: List<Vec2>, blank: List<Vec2> }

fn compare(studio: Studio, setup: Setup) -> Comparison {
  Comparison {
    over: pressed(studio, [:set_up(setup), :press(setup.stamp)]),
    blank: pressed(studio, [:new_sheet, :set_up(setup), :press(setup.stamp)]),
  }
}

// The specks that print in some part of the stamp, as a share of those that a blank one takes.
fn Comparison.share(self, is_within: fn(Vec2) -> Bool) -> F64 {
  expect @blank.any(is_within)
  F64(@over.count(is_within)) / F64(@blank.count(is_within))
}

// From the nearest place on a line's spine.
fn offset_from(segment: Segment, at: Vec2) -> Vec2 {
  span = segment.to.at - segment.from.at
  along = saturate((at - segment.from.at).dot(span) / max(span.length_squared(), 1e-6))
  at - segment.from.at - span * along
}

fn cells_outside(segment: Segment, at: Vec2) -> F32 {
  offset_from(segment, at).length() - segment.to.radius
}

// This is as wide as the pen is with its dial in the middle.
const bar = line(vec2(20, 100), vec2(140, 100), 10.5)

test "a flood stops short of a bar on both its long sides, and is whole from eight cells out" {
  set_time_limit(3m)
  flood = compare(ready_to_flood([bar]), Setup {})
  expect flood.share(at => 20 < at.x < 140 and 87 <= at.y < 89) <= 1.0 / 3.0
  expect flood.share(at => 20 < at.x < 140 and 111 <= at.y < 113) <= 1.0 / 3.0
  expect flood.share(at => 7 <= cells_outside(bar, at) < 20) >= 0.9
}

test "a stronger pull narrows the halo, and a weaker one widens it" {
  set_time_limit(3m)
  studio = ready_to_flood([bar])
  shares = [0.35, 0.55, 1.0].map(pull => {
    compare(studio, Setup { pull }).share(at => 0 <= cells_outside(bar, at) < 6)
  })

  expect shares[0] < shares[1] < shares[2] < 1.0
}

test "the strongest pull fills in most of a halo" {
  set_time_limit(3m)
  flood = compare(ready_to_flood([bar]), Setup { pull: 1.0 })
  expect flood.share(at => 0 <= cells_outside(bar, at) < 2) > 1.0 / 3.0
  expect flood.share(at => 0 <= cells_outside(bar, at) < 6) > 2.0 / 3.0
}

// The share that prints in the two cells around a line of this width.
fn rim_of_line(width: F32) -> F64 {
  segment = line(vec2(20, 100), vec2(140, 100), width / 2)
  compare(ready_to_flood([segment]), Setup {}).share(at => 0 <= cells_outside(segment, at) < 2)
}

test "along a whole row, the finest line leaves no halo, and one of four cells a whole one" {
  set_time_limit(3m)
  expect rim_of_line(2) >= 0.9 and rim_of_line(4) <= 1.0 / 3.0
}

test "a bar leaves no halo on another stamp" {
  set_time_limit(3m)
  flood = compare(ready_to_flood([bar]), Setup { stamp: 1 })
  expect flood.over == flood.blank and flood.over.size > 20_000
}

test "fog doesn't punch holes in a later color" {
  set_time_limit(3m)
  studio = ready_to_flood([])
  expect studio.workshop.sheet[0].specks.size > 100
  flood = compare(studio, Setup {})
  expect flood.share(_ => true) >= 0.99
}

// A straight line or a dot, from the width that the pen starts at to its broadest.
type Coordinate = Int where 30 <= it <= 130
type Radius = Int where 4 <= it <= 20
data Shape { from: (Coordinate, Coordinate), to: (Coordinate, Coordinate), radius: Radius }

const sides = [vec2(1, 0), vec2(0, 1), vec2(-1, 0), vec2(0, -1)]

// The seed decides how the paper slips. Powder is settled and not flown, to save time.
test "any stroke has a halo all round it, and a later color prints on it and beyond it" (
  shape: Shape,
  electrode: Percent,
  stamp: Stamp,
  seed: u32,
) {
  set_time_limit(3m)
  (from, to) = (shape.from, shape.to)
  segment = line(vec2(F32(from.0), F32(from.1)), vec2(F32(to.0), F32(to.1)), F32(shape.radius))
  var studio = Studio(seed)
  studio.choose(Setup { ink: :soot, electrode: F64(electrode) / 100.0, stamp })
  studio.order([:draw([segment]), :dust, :press(stamp), :wipe, :wipe])
  studio.order([:charge_plate, :set_up(Setup { ink: :pink, electrode: 0.7 }), :dust])
  skip_jobs(edit studio)

  flood = compare(studio, Setup { stamp })

  // With the electrode any lower than where it starts, a wide stroke is only a thin outline.
  is_solid = electrode >= 30
  for side in sides {
    rim = flood.share(
      at => 0 <= cells_outside(segment, at) < 2 and offset_from(segment, at).dot(side) > 0
    )
    expect rim <= if is_solid { 1.0 / 3.0 } else { 0.9 }
  }

  expect flood.share(at => 7 <= cells_outside(segment, at) < 10) >= 0.9
  expect flood.share(at => 10 <= cells_outside(segment, at)) >= 0.99
  if is_solid {
    expect flood.share(at => cells_outside(segment, at) < -2) >= 0.6
  }

  // From a weak pull to a strong one, more and more of the rim prints.
  [weak, usual, strong] = [0.35, 0.55, 1.0].map(pull => {
    compare(studio, Setup { pull, stamp }).share(at => 0 <= cells_outside(segment, at) < 6)
  }) else panic("there are three pulls")

  expect weak < usual < strong
}

// Dusts the plate and presses it, and draws as the print is fixed.
fn print_in(tab: BrowserTab, ink: Str) {
  tab.click(ink)
  tab.click("Dust all")
  tab.click("Press")
  wait(5000ms)
  redraw(tab, duration: 300ms)
  wait(1s)
}

// Whether the first stamp is nearly bare for eight pixels along one of three parallel lines. It
// takes three, since the paper may have slipped.
fn has_bare_strip(tab: BrowserTab, start: Vec2, along: Vec2) -> Bool {
  [-1, 0, 1].any(slip => {
    from = start + along.normalize_or_zero().perpendicular() * F32(slip)
    colors = List.filled_by(8, k => color_at(tab, on_stamp(0, 0, from + along * F32(k))))
    colors.all(color => color.g > 185)
  })
}

test "pink that's flooded over a soot bar leaves a pale rim on each side of it" with test_tabs {
  set_time_limit(5m)
  tab = open_studio()
  tab.type("Pen size", "0.5")
  drag(tab, vec2(30, 100), vec2(130, 100))
  print_in(tab, "Soot")
  for button in ["Wipe", "Wipe", "Charge all"] { tab.click(button) }
  wait(3800ms)
  tab.type("Electrode", "0.7")
  print_in(tab, "Pink")
  redraw(tab)
  expect has_bare_strip(tab, vec2(38, 87), vec2(12, 0))
  expect has_bare_strip(tab, vec2(38, 113), vec2(12, 0))
  expect has_bare_strip(tab, vec2(17, 96.5), vec2(0, 1))
  expect has_bare_strip(tab, vec2(143, 96.5), vec2(0, 1))
  expect not has_bare_strip(tab, vec2(38, 79), vec2(12, 0))
  expect color_at(tab, on_stamp(0, 0, vec2(80, 93))).r < 100
}
