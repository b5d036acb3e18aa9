// Runs the studio while the page is open: it passes on what the player does, steps the studio 60
// times a second, and draws it on each frame.
import browser
import gpu
import graphics
import shading { Vec2, vec2 }
import ./jobs { Job }
import ./physics/air { step_seconds }
import ./rules/paper { Stamp }
import ./scene/layout { Layout }
import ./scene/scene { Scene }
import ./studio { Settings, Studio }

// Something that the player has done since the last frame.
type Input = point(at: Vec2, is_down: Bool) | order(List<Job>)

var inputs: List<Input> = []
var screen: HTMLCanvasElement? = none
pub var settings = Settings {}
pub var has_gpu: Bool? = none

pub fn show_on(canvas: HTMLCanvasElement) { @screen = canvas }

pub fn choose(chosen: Settings) { @settings = chosen }

pub fn order(jobs: List<Job>) { @inputs.push(:order(jobs)) }

pub fn point(event: PointerEvent, is_down: Bool) { @inputs.push(:point(place_of(event), is_down)) }

pub fn stamp_under(event: PointerEvent) -> Stamp? { layout_of(event).stamp_at(place_of(event)) }

fn layout_of(event: PointerEvent) -> Layout {
  Layout.new(vec2(F32(event.width), F32(event.height)))
}

fn place_of(event: PointerEvent) -> Vec2 {
  layout_of(event).on_desk(vec2(F32(event.x), F32(event.y)))
}

// A browser may take its GPU away, as after a long sleep, and then have none for a while.
task find_gpu {
  loop {
    @has_gpu = await gpu.start()
    if @has_gpu == true {
      await gpu.lost()
      @has_gpu = none
    }

    await sleep(2s)
  }
}

// The studio outlasts the GPU, and stands still while there's none.
task play {
  run while @screen is some(canvas)

  var studio = Studio(u32(Random.below(1_000_000))), scene: Scene? = none
  var last_frame = await Window.next_frame(), unspent = step_seconds / 4.0
  loop {
    now = await Window.next_frame()

    // Steps are all the same length. A hidden tab gets no frames, so the gap is limited.
    unspent = min(unspent + (now - last_frame) / 1000.0, 4.25 * step_seconds)
    last_frame = now
    fresh_inputs = replace(edit @inputs, [])
    if @has_gpu != true {
      scene = none
      continue
    }

    studio.settings = @settings
    for input in fresh_inputs { pass_on(edit studio, input) }
    while unspent >= step_seconds {
      studio.step()
      unspent -= step_seconds
    }

    graphics.resize_to_display(canvas)
    if scene is none { scene = Scene() }
    if edit scene is some(shown) { shown.draw(canvas, studio) }
  }
}

fn pass_on(edit studio: Studio, input: Input) {
  match input {
    :point(at, is_down) => studio.point(at, is_down)
    :order(jobs) => studio.order(jobs)
  }
}
