// The canvas that shows the desk, where a pointer or the keys move the tool.
import browser
import shading { Vec2, vec2 }
import ./controls
import ./physics/pens { Nib }
import ./scene/layout { plate_rect, plate_size }
import ./session
import ./studio { Hand }

// How many cells an arrow moves the tool. With Shift, it's one.
const stride: F32 = 4

pub view Desk() {
  // The pointer that's pressing. Any other finger is ignored until this one lifts.
  var pressing: Int? = none

  // Where the arrows have put the tool. Until they have, Space does nothing, so that it can't mark
  // the plate of someone who's using the mouse.
  var steered_to: Vec2? = none
  var is_space_down = false

  fn follow(event: PointerEvent) {
    if @pressing is none or @pressing == event.id {
      hold_tool(session.place_of(event), @pressing is not none)
    }
  }

  fn press(event: PointerEvent) {
    if event.button != 0 or @pressing is not none { return }
    stop_steering()
    if session.stamp_under(event) is some(stamp) {
      controls.choose_stamp(stamp)
    } else {
      @pressing = event.id
      follow(event)
    }
  }

  fn lift(event: PointerEvent) {
    if @pressing == event.id { @pressing = none }
    follow(event)
  }

  fn steer(event: KeyEvent) {
    if @pressing is not none or event.ctrl or event.alt or event.meta { return }
    if heading_of(event.key) is some(heading) {
      moved =
        (@steered_to else plate_rect.center) + heading * (if event.shift { 1 } else { stride })
      @steered_to = moved.max(Vec2.zero()).min(plate_size)
    } else if event.key == " " {
      @is_space_down = true
    } else {
      return
    }

    event.prevent_default()
    show_steering()
  }

  fn release(event: KeyEvent) {
    if event.key != " " { return }
    @is_space_down = false
    show_steering()
  }

  fn show_steering() {
    if @steered_to is some(at) { hold_tool(at, @is_space_down) }
  }

  // A key that's let go elsewhere is never reported.
  fn stop_steering() {
    if @steered_to is not none { session.send(:withdraw) }
    (@steered_to, @is_space_down) = (none, false)
  }

  <div class="desk">
    <canvas
      role="application"
      tabindex="0"
      aria-label="A printmaker's desk, with a plate to draw on in electric charge, and a sheet of six stamps."
      aria-describedby="desk-keys"
      on.mount={session.show_on(element)}
      on.pointerdown={press(event)}
      on.pointermove={follow(event)}
      on.pointerup={lift(event)}
      on.pointercancel={lift(event)}
      on.pointerleave={if @pressing is none { session.send(:withdraw) }}
      on.keydown={steer(event)}
      on.keyup={release(event)}
      on.blur={stop_steering()}
    ></canvas>
    <small id="desk-keys">
      "The arrows move the tool, and Shift slows them. Hold Space to use it."
    </small>
    if session.has_gpu == false { <p role="alert">"This page needs WebGPU."</p> }
  </div>
}

fn hold_tool(at: Vec2, is_down: Bool) {
  nib = Nib { at, radius: F32(controls.pen_radius) }
  session.send(:point(Hand { tool: controls.tool, nib, is_down }))
}

fn heading_of(key: Str) -> Vec2? {
  match key {
    "ArrowLeft" => vec2(-1, 0)
    "ArrowRight" => vec2(1, 0)
    "ArrowUp" => vec2(0, -1)
    "ArrowDown" => vec2(0, 1)
    else => none
  }
}
