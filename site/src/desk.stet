// The canvas that shows the desk, where a pointer or the keys move the tool.
import browser
import shading { Vec2, vec2 }
import ./art/figure { Figure }
import ./controls
import ./hand { Hand }
import ./physics/pens { Nib }
import ./scene/layout { plate_rect, plate_size }
import ./screen
import ./session
import ./shapes

// How many cells an arrow moves the tool. With Shift, it's one.
const stride: F32 = 4

// A drag that's canceled stays so until it's let go.
type Drag = idle | held(from: Vec2, to: Vec2) | canceled

var drag = Drag.idle

// What would be drawn if the tool were let go now.
pub live dragged = figure_of(@drag)

pub live is_dragging = @drag is :held(_, _)

pub fn cancel_drag() {
  if @is_dragging { @drag = :canceled }
}

// A hand is never quite still, so less than a cell doesn't count as moving.
fn figure_of(state: Drag) -> Figure? {
  :held(from, to) = state else return none
  :pen(pen) = controls.tool else return none
  if (to - from).length() < 1 { return none }
  Figure { pen, form: try shapes.form, from, to, radius: F32(controls.pen_radius) }
}

pub view Desk() {
  // The pointer that's pressing. Any other finger is ignored until this one lifts.
  var pressing: Int? = none

  // Where the arrows have put the tool. Until they have, Space does nothing, so that it can't mark
  // the plate of someone who's using the mouse.
  var steered_to: Vec2? = none
  var is_space_down = false

  // A mouse that's nudged mustn't end what the keys are drawing.
  live is_held_by_keys = @is_space_down and @steered_to is not none

  fn follow(event: PointerEvent) {
    if @is_held_by_keys { return }
    if @pressing is none or @pressing == event.id {
      hold_tool(screen.place_of(event), @pressing is not none)
    }
  }

  fn press(event: PointerEvent) {
    if event.button != 0 or @pressing is not none { return }
    stop_steering()
    if screen.stamp_under(event) is some(stamp) {
      controls.choose_stamp(stamp)
    } else {
      @pressing = event.id
      follow(event)
    }
  }

  fn lift(event: PointerEvent) {
    if @pressing == event.id { @pressing = none }
    follow(event)
  }

  // The browser has taken the pointer for itself, so it wasn't let go on purpose.
  fn lose(event: PointerEvent) {
    if @pressing == event.id { cancel_drag() }
    lift(event)
  }

  fn steer(event: KeyEvent) {
    if @pressing is not none or event.ctrl or event.alt or event.meta { return }
    if heading_of(event.key) is some(heading) {
      moved =
        (@steered_to else plate_rect.center) + heading * (if event.shift { 1 } else { stride })
      @steered_to = moved.max(Vec2.zero()).min(plate_size)
    } else if event.key == " " {
      @is_space_down = true
    } else {
      return
    }

    event.prevent_default()
    show_steering()
  }

  fn release(event: KeyEvent) {
    if event.key != " " { return }
    @is_space_down = false
    show_steering()
  }

  fn show_steering() {
    if @steered_to is some(at) { hold_tool(at, @is_space_down) }
  }

  // A key that's let go elsewhere is never reported.
  fn stop_steering() {
    if @steered_to is not none {
      @drag = :idle
      session.send(:withdraw)
    }

    (@steered_to, @is_space_down) = (none, false)
  }

  <div class="desk">
    <canvas
      role="application"
      tabindex="0"
      aria-label="A printmaker's desk, with a plate to draw on in electric charge, and a sheet of six stamps."
      aria-describedby="desk-keys"
      on.mount={screen.show_on(element)}
      on.pointerdown={press(event)}
      on.pointermove={follow(event)}
      on.pointerup={lift(event)}
      on.pointercancel={lose(event)}
      on.pointerleave={if @pressing is none and not @is_held_by_keys { session.send(:withdraw) }}
      on.keydown={steer(event)}
      on.keyup={release(event)}
      on.blur={stop_steering()}
    ></canvas>
    <small id="desk-keys">
      "The arrows move the tool, and Shift slows them. Hold Space to use it. Escape cancels a shape."
    </small>
    if screen.has_gpu == false { <p role="alert">"This page needs WebGPU."</p> }
  </div>
}

// While a shape is dragged, the pen stays off the plate, and the world only hears of it at the end.
fn hold_tool(at: Vec2, is_down: Bool) {
  if @drag is :held(from, _) {
    @drag = :held(from, at)
  } else if @drag == :idle and is_down and controls.tool != :puffer and shapes.shape != :freehand {
    @drag = :held(at, at)
    session.send(:take_over)
  }

  nib = Nib { at, radius: F32(controls.pen_radius) }
  session.send(:point(Hand { tool: controls.tool, nib, is_down: is_down and @drag == :idle }))
  if is_down { return }
  if @dragged is some(figure) { session.send(:draw(figure)) }
  @drag = :idle
}

fn heading_of(key: Str) -> Vec2? {
  match key {
    "ArrowLeft" => vec2(-1, 0)
    "ArrowRight" => vec2(1, 0)
    "ArrowUp" => vec2(0, -1)
    "ArrowDown" => vec2(0, 1)
    else => none
  }
}
