import shading { vec2 }
import ./art/sketch { Sketch }
import ./jobs { Job }

fn after(edit studio: Studio, job: Job) -> Text {
  studio.order([job])
  studio.skip_job()
  of(studio)
}

test "the suggestions lead through one print" {
  var studio = Studio(1), sketch = Sketch()
  sketch.disc(vec2(80, 80), 8)
  expect of(studio).starts_with("Your turn")
  expect after(edit studio, :draw(sketch.marks)).starts_with("Pick a color")
  expect after(edit studio, :dust).starts_with("Press it")
  expect after(edit studio, :press).starts_with("Pick a color")
  expect after(edit studio, :wipe).starts_with("Your turn")
}
