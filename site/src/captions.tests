import shading { vec2 }
import test_tabs { css, wait }
import ./art/sketch { Sketch }
import ./hand { Hand }
import ./helpers/pages { open_studio }
import ./helpers/studios { Percent, run_jobs }
import ./jobs { Job, Setup }
import ./physics/pens { Nib, Pen }
import ./rules/powder { Speck }

fn after(edit studio: Studio, job: Job) -> Text {
  studio.order([job])
  studio.skip_job()
  of(studio)
}

test "the suggestions lead through one print" {
  var studio = Studio(1), sketch = Sketch()
  sketch.disc(vec2(80, 80), 8)
  expect of(studio).starts_with("Your turn")
  expect after(edit studio, :draw(sketch.segments)).starts_with("Pick a color")
  expect after(edit studio, :dust).starts_with("Press it")
  expect after(edit studio, :press(0)).starts_with("Pick a color")
  expect after(edit studio, :wipe).starts_with("Your turn")
}

// As `after`, but with the powder flown.
fn after_watching(edit studio: Studio, job: Job) -> Text {
  run_jobs(edit studio, [job])
  of(studio)
}

test "a plate that's charged all over is to be dusted, then pressed, and then dusted again" {
  set_time_limit(3m)
  var studio = Studio(1)
  studio.choose(Setup { ..studio.choices.setup, electrode: each(0.0, 0.3, 1.0) })
  expect after_watching(edit studio, :charge_plate).starts_with("Pick a color")
  expect after_watching(edit studio, :dust).starts_with("Press it")
  expect after_watching(edit studio, :press(0)).starts_with("Pick a color")
}

fn puff_for(edit studio: Studio, steps: Int) -> Text {
  for step in 0..steps {
    nib = Nib { at: vec2(F32(20 + step), 60), radius: 4 }
    studio.point(Hand { tool: :puffer, nib, is_down: true })
    studio.step()
  }

  of(studio)
}

test "a good dusting by hand counts too, but one short puff doesn't" {
  set_time_limit(3m)
  var studio = Studio(1)
  _ = after(edit studio, :charge_plate)
  expect puff_for(edit studio, 10).starts_with("Pick a color")
  expect puff_for(edit studio, 120).starts_with("Press it")
}

type Step =
  | charge_all
  | draw(pen: Pen, x: Percent, y: Percent, size: Percent)
  | dust(electrode: Percent)
  | press(pull: Percent)
  | wipe

// The dials are turned only by the step that needs them.
fn take_step(edit studio: Studio, step: Step) -> Text {
  var sketch = Sketch()
  after(edit studio, match step {
    :charge_all => :charge_plate
    :draw(pen, x, y, size) => {
      sketch.pick_up(pen)
      sketch.disc(vec2(F32(x) * 1.6, F32(y) * 2), 1 + F32(size))
      :draw(sketch.segments)
    }
    :dust(electrode) => {
      studio.choose(Setup { ..studio.choices.setup, electrode: F64(electrode) / 100.0 })
      :dust
    }
    :press(pull) => {
      studio.choose(Setup { ..studio.choices.setup, pull: F64(pull) / 100.0 })
      :press(0)
    }
    :wipe => :wipe
  })
}

// The charge on the plate, leaving out any ghost.
fn charge_on(studio: Studio) -> Int {
  studio.workshop.plate_charges.sum(level => if level > 4 { Int(level) } else { 0 })
}

test "whatever came before, the hint after each step is the step that comes next" (
  steps: [Step; 10],
) {
  set_time_limit(3m)
  var studio = Studio(1)
  for step in steps {
    (hint_before, charge_before) = (of(studio), charge_on(studio))
    specks_before = studio.workshop.on_plate.size
    hint = take_step(edit studio, step)
    (charge, specks) = (charge_on(studio), studio.workshop.on_plate)
    expect hint.starts_with("Your turn") == (charge == 0)
    if charge == 0 { continue }

    // A plate that's due for dusting may still have enough powder left on it for a print.
    has_plenty = specks.sum(speck => Int(speck.charge)) * 3 >= charge
    is_due = match step {
      :press(_) => specks.size < specks_before * 3 / 4
      else => charge > charge_before * 2
    }

    if step is :dust(_) {
      expect hint.starts_with("Press it")
    } else if is_due {
      expect hint.starts_with(if has_plenty { "Press it" } else { "Pick a color" })
    } else if charge == charge_before {
      expect hint == hint_before
    }
  }
}

test "a pressing that's too weak to take the powder leaves the plate ready to press" {
  var studio = Studio(1)
  for step in [Step.charge_all, :dust(30)] { _ = take_step(edit studio, step) }
  expect take_step(edit studio, :press(0)).starts_with("Press it")
  expect take_step(edit studio, :press(55)).starts_with("Pick a color")
}

// The next four try each of README.md's thresholds from both sides.

fn charged(cells: Int, level: workshop.PlateCharge = 20) -> Workshop {
  var made = Workshop()
  for cell in 0..cells { made.set_plate_charge(cell, level) }
  made
}

fn land_specks(edit dusted: Workshop, count: Int) {
  for _ in 0..count {
    dusted.puff(Speck { ink: :pink, charge: 5, grip: 1, x: 0, y: 0 })
    dusted.land(dusted.in_air.size - 1)
  }
}

// The hint's first word, once the dusting has caught up with the workshop.
fn hint(now: Workshop, edit dusted: Dusting) -> Text {
  dusted.follow(now)
  suggestion(now, dusted).cut(' ').0
}

test "a ghost's charge isn't worth dusting, and any more is" {
  var dusted = Dusting()
  expect hint(charged(9000, level: 4), edit dusted) == "Your"
  expect hint(charged(1, level: 5), edit dusted) == "Pick"
}

test "it says to press once powder cancels a third of the charge, or 3,000 specks have landed" {
  (cells, enough) = each((300, 400), (9000, 3000))
  var now = charged(cells), dusted = Dusting()
  land_specks(edit now, enough - 1)
  expect hint(now, edit dusted) == "Pick"
  land_specks(edit now, 1)
  expect hint(now, edit dusted) == "Press"
}

test "a dusting lasts until a tenth of its powder has come off" {
  var now = charged(9000)
  land_specks(edit now, 1000)
  var dusted = Dusting.of(now)
  for _ in 0..99 { now.dislodge(0) }
  expect hint(now, edit dusted) == "Press"
  now.dislodge(0)
  expect hint(now, edit dusted) == "Pick"
}

test "a dusting lasts until more than a tenth more charge has gone on" {
  var now = charged(9000)
  land_specks(edit now, 1000)
  var dusted = Dusting.of(now)
  for cell in 9000..9900 { now.set_plate_charge(cell, 20) }
  expect hint(now, edit dusted) == "Press"
  now.set_plate_charge(0, 21)
  expect hint(now, edit dusted) == "Pick"
}

test "the hint follows a newcomer through Charge all, Dust all and Press" with test_tabs {
  set_time_limit(5m)
  tab = open_studio()
  tab.click("Charge all")
  wait(1500ms)
  expect tab.has_text(css("hgroup"), "Pick a color")

  tab.click("Dust all")
  wait(4s)
  expect tab.is_visible("Press it onto the marked stamp. Click another to move the mark.")

  tab.click("Press")
  wait(3s)
  expect tab.has_text(css("hgroup"), "Pick a color")
}
