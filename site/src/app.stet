// The page: the desk, and the controls around it.
import browser
import icons { Icon }
import ./rules/powder { Ink }
import ./scene/inks
import ./session
import ./studio { Settings, Tool }

view Page() {
  <main class="dark">
    <header><h1>"Stamps from Static"</h1></header>
    <Desk/>
    <footer>
      <ToolButton tool={:pen(:charge)}><Icon name={icons.zap}/>"Charge pen"</ToolButton>
      <ToolButton tool={:pen(:light)}><Icon name={icons.flashlight}/>"Light pen"</ToolButton>
      for ink in Ink.all {
        <button on.click={session.choose(Settings { ..session.settings, tool: :puffer, ink })}>
          {inks.name(ink)}
        </button>
      }
      <button on.click={session.order([:charge_plate])}>"Charge all"</button>
      <button on.click={session.order([:dust(3)])}>"Dust all"</button>
      <button on.click={session.order([:press])}>"Press"</button>
      <button on.click={session.order([:wipe])}>"Wipe"</button>
    </footer>
  </main>
}

view Desk() {
  var is_down = false

  fn follow(event: PointerEvent, is_pressed: Bool) {
    @is_down = is_pressed
    session.point(event, is_pressed)
  }

  fn begin(event: PointerEvent) {
    if event.button != 0 { return }
    if session.stamp_under(event) is some(stamp) {
      session.choose(Settings { ..session.settings, stamp })
    } else {
      follow(event, true)
    }
  }

  <div class="desk">
    <canvas
      role="img"
      aria-label="A printmaker's desk, with a plate to draw on in electric charge, and a sheet of six stamps."
      on.mount={session.show_on(element)}
      on.pointerdown={begin(event)}
      on.pointermove={follow(event, @is_down)}
      on.pointerup={follow(event, false)}
      on.pointercancel={follow(event, false)}
    ></canvas>
    if session.has_gpu == false { <p role="alert">"This page needs WebGPU."</p> }
  </div>
}

view ToolButton(tool: Tool, children: view()) {
  <button
    aria-pressed={session.settings.tool == tool}
    on.click={session.choose(Settings { ..session.settings, tool })}
  >
    children()
  </button>
}
