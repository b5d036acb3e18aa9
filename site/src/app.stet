// The page: the desk, and the controls around it.
import browser
import icons { Icon }
import widgets/dialog
import widgets/shortcuts
import widgets/tooltips
import ./album { Album }
import ./controls { Button, GuideSwitch, Toolbar, WhoseTurn }
import ./desk { Desk }
import ./help { Help }
import ./ledger { Ledger }
import ./opening { RandomSeeds, Seeds }
import ./rack_view { RackView }
import ./readings
import ./rules/workshop { Workshop }
import ./scene/layout { Layout }
import ./scene/portrait { NoTrouble, Readback }
import ./screen
import ./session
import ./shapes { Shapes }
import ./world { World }

with Seeds = RandomSeeds {}, Readback = NoTrouble {}

// The page has one workshop for as long as it's open, so nothing can start the counts afresh.
claim never uses Workshop.new except [opening.open_world]
claim never uses opening.open_world except [session.play]

// Sheets are collected in one place, which gives them all to the album.
claim never uses World.collect_sheets except [session.pass_on_sheets]

// The desk is laid out in one place, for both the picture and the pointer.
claim never uses Layout.new except [screen.desk_layout]

view Page() {
  var keys = shortcuts.Listener()

  <main
    class="dark"
    on.mount={window.on_keydown(key => controls.hear_escape(key), capture: true)}
    on.keydown={
      // A job can't be undone and there's no redo, so a key that's held does its work once.
      if event.repeat { return }
      if @keys.press(event, controls.all_shortcuts) is some(command) { controls.run(command) }
    }
  >
    <header class="masthead">
      <hgroup><h1>"Stamps from Static"</h1><p>{readings.caption}</p></hgroup>
      if readings.figures is some(accounts) { <Ledger accounts={accounts}/> }
      <nav>
        <Button command={:album}><Icon name={icons.book_image}/></Button>
        <WhoseTurn/>
        <Help/>
      </nav>
    </header>
    <div class="bench"><GuideSwitch/><Shapes/><Desk/><RackView/></div>
    <Toolbar/>
    <Album/>
    <dialog.ConfirmDialog/>
    <tooltips.Tooltips/>
  </main>
}
