import shading { vec2 }
import ./art/sketch { Sketch }
import ./jobs { Job }
import ./physics/pens { Nib, Pen }
import ./studio { Hand }

fn after(edit studio: Studio, job: Job) -> Text {
  studio.order([job])
  studio.skip_job()
  of(studio)
}

test "the suggestions lead through one print" {
  var studio = Studio(1), sketch = Sketch()
  sketch.disc(vec2(80, 80), 8)
  expect of(studio).starts_with("Your turn")
  expect after(edit studio, :draw(sketch.marks)).starts_with("Pick a color")
  expect after(edit studio, :dust).starts_with("Press it")
  expect after(edit studio, :press).starts_with("Pick a color")
  expect after(edit studio, :wipe).starts_with("Your turn")
}

// As `after`, but with the powder flown.
fn after_watching(edit studio: Studio, job: Job) -> Text {
  studio.order([job])
  while not studio.jobs.is_empty() { studio.step() }
  of(studio)
}

test "a plate that's charged all over is to be dusted, then pressed, and then dusted again" {
  set_time_limit(3m)
  var studio = Studio(1)
  studio.setup.electrode = each(0.0, 0.3, 1.0)
  expect after_watching(edit studio, :charge_plate).starts_with("Pick a color")
  expect after_watching(edit studio, :dust).starts_with("Press it")
  expect after_watching(edit studio, :press).starts_with("Pick a color")
}

fn puff_for(edit studio: Studio, steps: Int) -> Text {
  for step in 0..steps {
    nib = Nib { at: vec2(F32(20 + step), 60), radius: 4 }
    studio.point(Hand { tool: :puffer, nib, is_down: true })
    studio.step()
  }

  of(studio)
}

test "a good dusting by hand counts too, but one short puff doesn't" {
  set_time_limit(3m)
  var studio = Studio(1)
  _ = after(edit studio, :charge_plate)
  expect puff_for(edit studio, 10).starts_with("Pick a color")
  expect puff_for(edit studio, 120).starts_with("Press it")
}

type Percent = Int where 0 <= it <= 100

type Step =
  | charge_all
  | draw(pen: Pen, x: Percent, y: Percent, size: Percent)
  | dust(electrode: Percent)
  | press(pull: Percent)
  | wipe

// The dials are turned only by the step that needs them.
fn take_step(edit studio: Studio, step: Step) -> Text {
  var sketch = Sketch()
  after(edit studio, match step {
    :charge_all => :charge_plate
    :draw(pen, x, y, size) => {
      sketch.pick_up(pen)
      sketch.disc(vec2(F32(x) * 1.6, F32(y) * 2), 1 + F32(size))
      :draw(sketch.marks)
    }
    :dust(electrode) => {
      studio.setup.electrode = F64(electrode) / 100.0
      :dust
    }
    :press(pull) => {
      studio.setup.pull = F64(pull) / 100.0
      :press
    }
    :wipe => :wipe
  })
}

// The charge on the plate, leaving out any ghost.
fn charge_on(studio: Studio) -> Int {
  studio.workshop.plate_charges.sum(level => if level > 4 { Int(level) } else { 0 })
}

test "whatever came before, the hint after each step is the step that comes next" (
  steps: [Step; 10],
) {
  set_time_limit(3m)
  var studio = Studio(1)
  for step in steps {
    (hint_before, charge_before) = (of(studio), charge_on(studio))
    specks_before = studio.workshop.on_plate.size
    hint = take_step(edit studio, step)
    (charge, specks) = (charge_on(studio), studio.workshop.on_plate)
    expect hint.starts_with("Your turn") == (charge == 0)
    if charge == 0 { continue }

    // A plate that's due for dusting may still have enough powder left on it for a print.
    has_plenty = specks.sum(speck => Int(speck.charge)) * 3 >= charge
    is_due = match step {
      :press(_) => specks.size < specks_before * 3 / 4
      else => charge > charge_before * 2
    }

    if step is :dust(_) {
      expect hint.starts_with("Press it")
    } else if is_due {
      expect hint.starts_with(if has_plenty { "Press it" } else { "Pick a color" })
    } else if charge == charge_before {
      expect hint == hint_before
    }
  }
}

test "a pressing that's too weak to take the powder leaves the plate ready to press" {
  var studio = Studio(1)
  for step in [Step.charge_all, :dust(30)] { _ = take_step(edit studio, step) }
  expect take_step(edit studio, :press(0)).starts_with("Press it")
  expect take_step(edit studio, :press(55)).starts_with("Pick a color")
}
