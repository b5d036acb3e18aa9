// The album: pictures of the finished sheets, and of the one on the desk, to look at and to save.
import browser
import icons { Icon }
import extra/zoomable { Zoomable }
import widgets/dialog
import ./rules/paper { Impression }
import ./scene/portrait
import ./screen
import ./session
import ./shelf { Label, Sheet, Shelf }

var kept = Shelf<File>()
live pages = @kept.pages()
var finished_count = 0
var is_open = false

pub fn open() {
  claim @kept.waiting.last() is some(added)
    and added.impressions == session.sheet
    and added.label.is_players == paper.is_players(session.sheet)
    and @kept.must_show.has(added.label)

  @kept.open(labeled(session.sheet, :on_desk))
  @is_open = true
}

pub fn add_finished(impressions: [Impression]) {
  claim @kept.waiting.last() is some(added)
    and added.impressions == impressions
    and added.label.is_players == paper.is_players(impressions)

  @kept.add_sheet(labeled(impressions, :finished))
  @finished_count += 1
}

type State = on_desk | finished

fn labeled(impressions: [Impression], state: State) -> Sheet {
  label = Label {
    number: @finished_count + 1,
    prints: impressions.size,
    is_finished: state == :finished,
    is_players: paper.is_players(impressions),
  }

  Sheet { label, impressions }
}

// A read from a GPU that's lost never ends, so this stops then, and starts over on the next one.
task take_pictures {
  run while screen.has_gpu == true

  loop {
    await until not @kept.waiting.is_empty()
    if await picture_of(@kept.waiting[0]) is some(file) {
      @kept.add_picture(file)
    } else {
      await sleep(2s)
    }
  }
}

// It's none if the browser won't make a PNG just now.
fn picture_of(sheet: Sheet) -> File? {
  claim portrait.of(sheet.impressions) called

  blob = try await portrait.to_png(portrait.of(sheet.impressions))
  File([blob], "stamps-{sheet.label.number}.png", type: "image/png")
}

pub view Album() {
  if @is_open {
    <dialog.Dialog aria-label="Album" class="album" on.close={@is_open = false}>
      <Pages/>
    </dialog.Dialog>
  }
}

view Pages() {
  // This is a sheet's number and not its place in the list, since more may be added meanwhile.
  var chosen: Int? = none
  live index = @pages.find_where(page => page.label.number == @chosen) else 0

  fn turn(by: Int) { @chosen = @pages.get(@index + by)?.label.number }

  page = @pages.get(@index) else return
  title = "Sheet {page.label.number}" + (if page.label.is_finished { "" } else { ", on the desk" })

  <header class="row">
    <h2>{title}</h2>
    <button class="end" disabled={@index + 1 == @pages.size} on.click={turn(1)}>
      <Icon name={icons.chevron_left}/>"Older"
    </button>
    <button disabled={@index == 0} on.click={turn(-1)}>
      "Newer"<Icon name={icons.chevron_right}/>
    </button>
    <button
      class="primary"
      disabled={page.file is none}
      on.click={if page.file is some(file) { Files.download(file) }}
    >
      <Icon name={icons.download}/>"Save"
    </button>
    <button class="ghost icon" aria-label="Close" on.click={@is_open = false}>
      <Icon name={icons.x}/>
    </button>
  </header>
  if page.file is some(file) {
    <Zoomable label="Sheet of stamps" fills={true} wheel_zooms={true} most={5.0}>
      <img file={file} alt={title}/>
    </Zoomable>
  } else {
    <p role="status">
      "The picture of Sheet {page.label.number} isn't ready. It will appear here when it is."
    </p>
  }
}
