// The page: the desk, and the controls around it.
import browser
import icons { Icon }
import ./album { Album }
import ./jobs { Setup }
import ./ledger { Ledger }
import ./rules/powder { Ink }
import ./scene/inks
import ./session
import ./studio { Tool }

var tool: Tool = :pen(:charge)

fn choose_ink(ink: Ink) {
  @tool = :puffer
  session.send(:set_up(Setup { ..session.setup, ink }))
}

view Page() {
  <main class="dark">
    <header>
      <h1>"Stamps from Static"</h1>
      if session.figures is some(accounts) { <Ledger accounts={accounts}/> }
      if session.is_working {
        <button on.click={session.send(:stop)}>"Stop"</button>
      } else {
        <button on.click={session.send(:let_her_work)}>"Let her print"</button>
      }
    </header>
    <Desk/>
    <footer>
      <ToolButton choice={:pen(:charge)}><Icon name={icons.zap}/>"Charge pen"</ToolButton>
      <ToolButton choice={:pen(:light)}><Icon name={icons.flashlight}/>"Light pen"</ToolButton>
      for ink in Ink.all {
        <button on.click={choose_ink(ink)}>{inks.name(ink)}</button>
      }
      <button on.click={session.send(:order([:charge_plate]))}>"Charge all"</button>
      <button on.click={session.send(:order([:dust(3)]))}>"Dust all"</button>
      <button on.click={session.send(:order([:press]))}>"Press"</button>
      <button on.click={session.send(:order([:wipe]))}>"Wipe"</button>
      <button on.click={session.send(:order([:new_sheet]))}>"New sheet"</button>
      <button on.click={album.open()}>"Album"</button>
    </footer>
    <Album/>
  </main>
}

view Desk() {
  // The pointer that's pressing. Any other finger is ignored until this one lifts.
  var pressing: Int? = none

  fn follow(event: PointerEvent) {
    if @pressing is none or @pressing == event.id {
      session.point(event, @tool, 4.0, @pressing is not none)
    }
  }

  fn press(event: PointerEvent) {
    if event.button != 0 or @pressing is not none { return }
    if session.stamp_under(event) is some(stamp) {
      session.send(:set_up(Setup { ..session.setup, stamp }))
    } else {
      @pressing = event.id
      follow(event)
    }
  }

  fn lift(event: PointerEvent) {
    if @pressing == event.id { @pressing = none }
    follow(event)
  }

  <div class="desk">
    <canvas
      role="img"
      aria-label="A printmaker's desk, with a plate to draw on in electric charge, and a sheet of six stamps."
      on.mount={session.show_on(element)}
      on.pointerdown={press(event)}
      on.pointermove={follow(event)}
      on.pointerup={lift(event)}
      on.pointercancel={lift(event)}
      on.pointerleave={if @pressing is none { session.send(:withdraw) }}
    ></canvas>
    if session.has_gpu == false { <p role="alert">"This page needs WebGPU."</p> }
  </div>
}

view ToolButton(choice: Tool, children: view()) {
  <button aria-pressed={@tool == choice} on.click={@tool = choice}>children()</button>
}
