// The page: the desk, and the controls around it.
import browser
import icons { Icon }
import widgets/shortcuts
import widgets/tooltips
import ./album { Album }
import ./controls { Button, Toolbar }
import ./help { Help }
import ./ledger { Ledger }
import ./rules/workshop { Workshop }
import ./scene/portrait { NoLag, Readback }
import ./session { RandomSeeds, Seeds }
import ./world { World }

with Seeds = RandomSeeds {}, Readback = NoLag {}

// The page has one workshop for as long as it's open, so nothing can start the counts afresh.
claim never uses Workshop.new except [session.open_world]
claim never uses session.open_world except [session.play]

// Sheets are collected in one place, which gives them all to the album.
claim never uses World.collect_sheets except [session.report]

view Page() {
  var keys = shortcuts.Listener()

  <main
    class="dark"
    on.keydown={
      // Nothing can be undone, so a key that's held does its work once.
      if event.repeat { return }
      if @keys.press(event, controls.all_shortcuts) is some(command) { controls.run(command) }
    }
  >
    <header class="masthead">
      <hgroup><h1>"Stamps from Static"</h1><p>{session.caption}</p></hgroup>
      if session.figures is some(accounts) { <Ledger accounts={accounts}/> }
      <nav>
        <Button command={:album}><Icon name={icons.book_image}/></Button>
        <WhoseTurn/>
        <Help/>
      </nav>
    </header>
    <Desk/>
    <Toolbar/>
    <Album/>
    <tooltips.Tooltips/>
  </main>
}

// This is one button whatever it says, so that it keeps the focus.
view WhoseTurn() {
  <button
    class="turn"
    on.click={session.send(if session.turn == :idle { :let_her_work } else { :stop })}
  >
    <Icon name={if session.turn == :idle { icons.play } else { icons.hand }}/>
    match session.turn {
      :hers => "Take over"
      :busy => "Stop"
      :idle => "Let her print"
    }
  </button>
}

view Desk() {
  // The pointer that's pressing. Any other finger is ignored until this one lifts.
  var pressing: Int? = none

  fn follow(event: PointerEvent) {
    if @pressing is none or @pressing == event.id {
      session.point(event, controls.tool, controls.pen_radius, @pressing is not none)
    }
  }

  fn press(event: PointerEvent) {
    if event.button != 0 or @pressing is not none { return }
    if session.stamp_under(event) is some(stamp) {
      controls.choose_stamp(stamp)
    } else {
      @pressing = event.id
      follow(event)
    }
  }

  fn lift(event: PointerEvent) {
    if @pressing == event.id { @pressing = none }
    follow(event)
  }

  <div class="desk">
    <canvas
      role="img"
      aria-label="A printmaker's desk, with a plate to draw on in electric charge, and a sheet of six stamps."
      on.mount={session.show_on(element)}
      on.pointerdown={press(event)}
      on.pointermove={follow(event)}
      on.pointerup={lift(event)}
      on.pointercancel={lift(event)}
      on.pointerleave={if @pressing is none { session.send(:withdraw) }}
    ></canvas>
    if session.has_gpu == false { <p role="alert">"This page needs WebGPU."</p> }
  </div>
}
