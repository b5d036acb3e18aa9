// The album: pictures of the finished sheets, and of the one on the desk, to look at and to save.
import browser
import graphics { Texture }
import icons { Icon }
import extra/zoomable { Zoomable }
import widgets/dialog
import ./rules/paper { Impression }
import ./scene/portrait
import ./shelf { Picture, Shelf }

var kept = Shelf<File>()
live pictures = @kept.pictures
var finished_count = 0
var is_open = false
pub var wants_desk_sheet = false

pub fn open() { (@is_open, @wants_desk_sheet) = (true, true) }

pub fn add(sheet: [Impression], is_finished: Bool) {
  claim portrait.of(sheet) called

  keep(portrait.of(sheet), @finished_count + 1, is_finished)
  if is_finished { @finished_count += 1 } else { @wants_desk_sheet = false }
}

action keep(texture: Texture, number: Int, is_finished: Bool) {
  queue if running

  blob = await portrait.to_png(texture) else return
  file = File([blob], "stamps-{number}.png", type: "image/png")
  @kept.add(Picture { number, is_finished, file })
}

pub view Album() {
  if @is_open {
    <dialog.Dialog aria-label="Album" class="album" on.close={@is_open = false}>
      if @pictures.is_empty() { <p>"There's no picture yet."</p> } else { <Pages/> }
    </dialog.Dialog>
  }
}

view Pages() {
  // This is a sheet's number and not its place in the list, since more may be added meanwhile.
  var chosen: Int? = none
  live index = @pictures.find_where(picture => picture.number == @chosen) else 0

  fn turn(by: Int) { @chosen = @pictures.get(@index + by)?.number }

  picture = @pictures.get(@index) else return
  title = "Sheet {picture.number}" + (if picture.is_finished { "" } else { ", on the desk" })

  <header class="row">
    <h2>{title}</h2>
    <button class="end" disabled={@index + 1 == @pictures.size} on.click={turn(1)}>
      <Icon name={icons.chevron_left}/>"Older"
    </button>
    <button disabled={@index == 0} on.click={turn(-1)}>
      "Newer"<Icon name={icons.chevron_right}/>
    </button>
    <button class="primary" on.click={Files.download(picture.file)}>
      <Icon name={icons.download}/>"Save"
    </button>
    <button class="ghost icon" aria-label="Close" on.click={@is_open = false}>
      <Icon name={icons.x}/>
    </button>
  </header>
  <Zoomable label="Sheet of stamps" fills={true} wheel_zooms={true} most={5.0}>
    <img file={picture.file} alt={title}/>
  </Zoomable>
}
