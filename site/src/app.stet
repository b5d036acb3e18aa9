// The page: the desk, and the controls around it.
import browser
import icons { Icon }
import widgets/dialog
import widgets/shortcuts
import widgets/tooltips
import ./album { Album }
import ./controls { Button, GuideSwitch, Toolbar }
import ./desk { Desk }
import ./help { Help }
import ./ledger { Ledger }
import ./opening { RandomSeeds, Seeds }
import ./rack_view { RackView }
import ./readings
import ./rules/workshop { Workshop }
import ./scene/layout { Layout }
import ./scene/portrait { NoTrouble, Readback }
import ./screen
import ./session
import ./shapes { Shapes }
import ./world { World }

with Seeds = RandomSeeds {}, Readback = NoTrouble {}

// The page has one workshop for as long as it's open, so nothing can start the counts afresh.
claim never uses Workshop.new except [opening.open_world]
claim never uses opening.open_world except [session.play]

// Sheets are collected in one place, which gives them all to the album.
claim never uses World.collect_sheets except [session.pass_on_sheets]

// The desk is laid out in one place, for both the picture and the pointer.
claim never uses Layout.new except [screen.desk_layout]

view Page() {
  var keys = shortcuts.Listener()

  <main
    class="dark"
    on.mount={window.on_keydown(key => hear_escape(key), capture: true)}
    on.keydown={
      // A job can't be undone and there's no redo, so a key that's held does its work once.
      if event.repeat { return }
      if @keys.press(event, controls.all_shortcuts) is some(command) { controls.run(command) }
    }
  >
    <header class="masthead">
      <hgroup><h1>"Stamps from Static"</h1><p>{readings.caption}</p></hgroup>
      if readings.figures is some(accounts) { <Ledger accounts={accounts}/> }
      <nav>
        <Button command={:album}><Icon name={icons.book_image}/></Button>
        <WhoseTurn/>
        <Help/>
      </nav>
    </header>
    <div class="bench"><GuideSwitch/><Shapes/><Desk/><RackView/></div>
    <Toolbar/>
    <Album/>
    <dialog.ConfirmDialog/>
    <tooltips.Tooltips/>
  </main>
}

// A tooltip that's showing would keep Escape from the page, so this hears it on its way down.
// That's before a dialog has closed for it.
fn hear_escape(key: KeyboardEvent) {
  if key.key != "Escape" or key.repeat or key.is_composing { return }
  if not Window.find("dialog[open]", "open").is_empty() { return }
  if desk.is_dragging { desk.cancel_drag() } else if session.turn == :busy { session.send(:stop) }
}

const let_her_print_tip = "She wipes the plate and prints on a blank row. "
  + "If you've pressed a stamp of this sheet, or no row is blank, "
  + "she first puts the sheet in the album and takes a new one"

// This is one button whatever it says, and is never `disabled`, so that it keeps the focus.
view WhoseTurn() {
  // A press that was meant for Stop or Take over may come just after the button has changed.
  var has_been_idle = false
  live is_off = session.turn == :idle and not @has_been_idle

  task wait_a_second {
    restart on session.turn

    @has_been_idle = false
    if session.turn != :idle { return }
    await sleep(1s)
    @has_been_idle = true
  }

  <button
    class="turn"
    aria-disabled={@is_off}
    data-tip={if session.turn == :idle { let_her_print_tip } else { none }}
    on.click={match session.turn {
      :hers => session.send(:take_over)
      :busy => session.send(:stop)
      :idle => if not @is_off { session.send(:let_her_work) }
    }}
  >
    <Icon name={if session.turn == :idle { icons.play } else { icons.hand }}/>
    match session.turn {
      :hers => "Take over"
      :busy => "Stop"
      :idle => "Let her print"
    }
  </button>
}
