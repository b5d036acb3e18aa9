import shading { vec2 }
import ./art/sketch { Sketch }
import ./jobs { Job }
import ./physics/pens { Nib }
import ./studio { Hand }

fn after(edit studio: Studio, job: Job) -> Text {
  studio.order([job])
  studio.skip_job()
  of(studio)
}

test "the suggestions lead through one print" {
  var studio = Studio(1), sketch = Sketch()
  sketch.disc(vec2(80, 80), 8)
  expect of(studio).starts_with("Your turn")
  expect after(edit studio, :draw(sketch.marks)).starts_with("Pick a color")
  expect after(edit studio, :dust).starts_with("Press it")
  expect after(edit studio, :press).starts_with("Pick a color")
  expect after(edit studio, :wipe).starts_with("Your turn")
}

// As `after`, but with the powder flown.
fn after_watching(edit studio: Studio, job: Job) -> Text {
  studio.order([job])
  while not studio.jobs.is_empty() { studio.step() }
  of(studio)
}

test "a plate that's charged all over is to be dusted, then pressed, and then dusted again" {
  set_time_limit(3m)
  var studio = Studio(1)
  studio.setup.electrode = each(0.0, 0.3, 1.0)
  expect after_watching(edit studio, :charge_plate).starts_with("Pick a color")
  expect after_watching(edit studio, :dust).starts_with("Press it")
  expect after_watching(edit studio, :press).starts_with("Pick a color")
}

fn puff_for(edit studio: Studio, steps: Int) -> Text {
  for step in 0..steps {
    nib = Nib { at: vec2(F32(20 + step), 60), radius: 4 }
    studio.point(Hand { tool: :puffer, nib, is_down: true })
    studio.step()
  }

  of(studio)
}

test "a good dusting by hand counts too, but one short puff doesn't" {
  set_time_limit(3m)
  var studio = Studio(1)
  _ = after(edit studio, :charge_plate)
  expect puff_for(edit studio, 10).starts_with("Pick a color")
  expect puff_for(edit studio, 120).starts_with("Press it")
}
