// The controls: the commands behind the buttons and keys, the toolbar, in the order that a print is
// made, and the button for whose turn it is.
import browser
import icons { Icon }
import widgets/shortcuts
import ./album
import ./desk
import ./hand { Tool }
import ./jobs { Request, Setup }
import ./physics/pens { Pen }
import ./rules/paper { stamp_count }
import ./rules/powder { Ink }
import ./scene/inks
import ./session

pub var tool: Tool = :pen(:charge)
var last_pen = Pen.charge
pub var pen_radius = 4.0
pub var is_guide_on = true

pub table Command | label: Str    | keys: shortcuts.Keys | tip: Str {
  charge_pen      | "Charge pen"  | "c"                  | "Draw on the plate with charge"
  light_pen       | "Light pen"   | "l"                  | "Erase charge with light"
  charge_all      | "Charge all"  | "shift+c"            | "Charge the whole plate, to draw on with light"
  undo            | "Undo"        | "mod+z"              | "Take back your latest mark, if nothing has been pressed or wiped since"
  puffer          | "Puffer"      | "f"                  | "Hold it over the plate to waft powder by hand"
  dust_all        | "Dust all"    | "d"                  | "Waft powder over the whole plate"
  press           | "Press"       | "p"                  | "Print on the marked stamp"
  run_off         | "Run off six" | "r"                  | "Dust and press every stamp, as the charge fades"
  next_stamp      | "Next stamp"  | "s"                  | "Mark the next stamp, or click on any one"
  wipe            | "Wipe"        | "w"                  | "Clean the plate. It takes two wipes to be rid of a ghost"
  new_sheet       | "New sheet"   | "n"                  | "Put this sheet in the album, and take a blank one"
  album           | "Album"       | "a"                  | "Look closely at your sheets, and save them"
}

pub const all_shortcuts = Command.all.map(command => shortcuts.Command {
  id: command,
  label: command.label,
  keys: command.keys,
})

pub fn run(command: Command) {
  match command {
    :charge_pen => pick_up(:pen(:charge))
    :light_pen => pick_up(:pen(:light))
    :charge_all => order([:charge_plate])
    :undo => session.send(:undo)
    :puffer => pick_up(:puffer)
    :dust_all => order([:dust])
    :press => order([:press(session.setup.stamp)])
    :run_off => order(jobs.run_off())
    :next_stamp => choose_stamp((session.setup.stamp + 1) % stamp_count)
    :wipe => order([:wipe])
    :new_sheet => session.send(:new_sheet)
    :album => album.open()
  }
}

// A tooltip that's showing would keep Escape from the page, so this hears it on its way down.
// That's before a dialog has closed for it.
pub fn hear_escape(key: KeyboardEvent) {
  if key.key != "Escape" or key.repeat or key.is_composing { return }
  if not Window.find("dialog[open]", "open").is_empty() { return }
  if desk.is_dragging { desk.cancel_drag() } else if session.turn == :busy { session.send(:stop) }
}

fn pick_up(chosen: Tool) {
  @tool = chosen
  if chosen is :pen(pen) { @last_pen = pen }
  session.send(:take_over)
}

pub fn pick_up_pen() { pick_up(:pen(@last_pen)) }

fn order(jobs: Request) { session.send(:order(jobs)) }

fn set_up(setup: Setup) { session.send(:set_up(setup)) }

pub fn choose_stamp(stamp: paper.Stamp) { set_up(Setup { ..session.setup, stamp }) }

fn choose_ink(ink: Ink) {
  @tool = :puffer
  set_up(Setup { ..session.setup, ink })
}

pub view Toolbar() {
  setup = session.setup

  <footer class="toolbar">
    <Stage title="1 Charge">
      <Dial
        label="Pen size"
        low="fine"
        high="broad"
        level={(@pen_radius - 1.0) / 19.0}
        on.turn={@pen_radius = 1.0 + value * 19.0}
      />
      <div class="buttons">
        <Button command={:charge_pen} is_held={@tool == :pen(:charge)}>
          <Icon name={icons.zap}/>
        </Button>
        <Button command={:light_pen} is_held={@tool == :pen(:light)}>
          <Icon name={icons.flashlight}/>
        </Button>
        <Button command={:charge_all}/>
        <Button command={:undo} disabled={not session.can_undo}/>
      </div>
    </Stage>
    <Stage title="2 Dust">
      <Dial
        label="Electrode"
        low="hollow"
        high="solid"
        level={setup.electrode}
        on.turn={set_up(Setup { ..session.setup, electrode: value })}
      />
      <div class="buttons">
        for ink in Ink.all {
          <button
            class="plain jar ink-{ink.name}"
            aria-label={inks.name(ink)}
            aria-pressed={setup.ink == ink}
            data-tip={inks.name(ink)}
            on.click={choose_ink(ink)}
          ></button>
        }
        <Button command={:puffer} is_held={@tool == :puffer}><Icon name={icons.wind}/></Button>
        <Button command={:dust_all}/>
      </div>
    </Stage>
    <Stage title="3 Print">
      <Dial
        label="Pull"
        low="weak"
        high="strong"
        level={setup.pull}
        on.turn={set_up(Setup { ..session.setup, pull: value })}
      />
      <div class="buttons">
        <Button command={:press} class="primary"><Icon name={icons.stamp}/></Button>
        <Button command={:run_off}/>
      </div>
    </Stage>
    <Stage title="4 Start again">
      <div class="buttons">
        <Button command={:wipe}><Icon name={icons.eraser}/></Button>
        <Button command={:new_sheet}/>
      </div>
    </Stage>
  </footer>
}

const let_her_print_tip = "She wipes the plate and prints on a blank row. "
  + "If you've pressed a stamp of this sheet, or no row is blank, "
  + "she first puts the sheet in the album and takes a new one"

// This is one button whatever it says, and is never `disabled`, so that it keeps the focus.
pub view WhoseTurn() {
  // A press that was meant for Stop or Take over may come just after the button has changed.
  var has_been_idle = false
  live is_off = session.turn == :idle and not @has_been_idle

  task wait_a_second {
    restart on session.turn

    @has_been_idle = false
    if session.turn != :idle { return }
    await sleep(1s)
    @has_been_idle = true
  }

  <button
    class="turn"
    aria-disabled={@is_off}
    data-tip={if session.turn == :idle { let_her_print_tip } else { none }}
    on.click={match session.turn {
      :hers => session.send(:take_over)
      :busy => session.send(:stop)
      :idle => if not @is_off { session.send(:let_her_work) }
    }}
  >
    <Icon name={if session.turn == :idle { icons.play } else { icons.hand }}/>
    match session.turn {
      :hers => "Take over"
      :busy => "Stop"
      :idle => "Let her print"
    }
  </button>
}

pub view GuideSwitch() {
  <label class="guide">
    "Guide"<input type="checkbox" role="switch" checked={edit @is_guide_on}/>
  </label>
}

view Stage(title: Str, children: view()) {
  <section aria-label={title}><h2>{title}</h2>children()</section>
}

// A tool's button says whether it `is_held`.
pub view Button(command: Command, is_held: Bool? = none, children: view() = view() {}, ...button) {
  <button aria-pressed={is_held} data-tip={command.tip} on.click={run(command)} ...>
    children()
    {command.label}
  </button>
}

// `level` runs from 0.0 to 1.0.
view Dial(label: Str, low: Str, high: Str, level: F64, on.turn: F64) {
  <div class="dial">
    <span>{label}</span>
    <small>{low}</small>
    <input
      type="range"
      aria-label={label}
      min="0"
      max="1"
      step="0.01"
      value={level}
      on.input={on.turn(value)}
    />
    <small>{high}</small>
  </div>
}
