import shading { vec2 }
import test_tabs { BrowserTab, css, wait }
import ./helpers/ledgers { plate_charge }
import ./helpers/pages { drag, open_studio, tab_to }

with test_tabs

test "a picture has each run of cells, and ends it at the plate's edge" {
  var charges = List.filled(160 * 200, 0)
  for cell in [3, 4, 159, 160] { charges[cell] = 24 }
  charges[5] = 12
  picture = Stencil.of(charges.map(charge => workshop.PlateCharge(charge)))
  expect path_over(picture, 12) == "M3 0h2v1h-2zM159 0h1v1h-1zM0 1h1v1h-1z"
  expect path_over(picture, 0).starts_with("M3 0h3v1h-3zM159")
}

// The first row that's marked in each of the rack's pictures, or "" for a blank one.
fn top_rows(tab: BrowserTab) -> List<Text> {
  wait(100ms)
  List.filled_by(tab.count(css(".rack li")), k => {
    path = tab.attribute(css(".rack li:nth-child({k + 1}) .lay path:not(.weak)"), "d") else ""
    Text(path.cut('h').0.cut(' ').1 else "")
  })
}

fn wipe(tab: BrowserTab) {
  tab.click("Wipe")
  wait(1400ms)
}

test "the rack shows the drawing and then the newest stencil, and each picture lays its own" {
  set_time_limit(5m)
  tab = open_studio()
  expect top_rows(tab) == [""] and tab.is_disabled("Lay my drawing")
  drag(tab, vec2(40, 60), vec2(80, 60))
  upper = plate_charge(tab)
  expect top_rows(tab) == ["56"]

  wipe(tab)
  drag(tab, vec2(40, 140), vec2(120, 140))
  wipe(tab)
  wipe(tab)
  expect top_rows(tab) == ["", "136", "56"] and plate_charge(tab) == 0

  tab.click("Lay stencil 1")
  wait(400ms)
  expect tab.has_text(css("hgroup"), "through the stencil")
  wait(800ms)
  expect plate_charge(tab) == upper and top_rows(tab) == ["56", "136", "56"]

  tab.click("Press")
  wait(2600ms)
  expect plate_charge(tab) != upper
  tab_to(tab, "Lay my drawing")
  tab.press("enter")
  wait(1200ms)
  expect plate_charge(tab) == upper
}

test "removing a stencil asks first, and doesn't stop the job that's waiting to lay it" {
  set_time_limit(5m)
  tab = open_studio()
  drag(tab, vec2(40, 100), vec2(120, 100))
  bar = plate_charge(tab)
  wipe(tab)
  wipe(tab)
  for button in ["Remove stencil 1", "Cancel"] { tab.click(button) }
  expect top_rows(tab) == ["", "96"]

  for button in ["New sheet", "Lay stencil 1", "Remove stencil 1", "Remove"] { tab.click(button) }
  expect top_rows(tab) == [""] and plate_charge(tab) == 0
  wait(2s)
  expect plate_charge(tab) == bar
}

test "a stencil's number isn't used again, even for the same line" {
  set_time_limit(5m)
  tab = open_studio()
  drag(tab, vec2(40, 100), vec2(120, 100))
  wipe(tab)
  for button in ["Remove stencil 1", "Remove"] { tab.click(button) }
  drag(tab, vec2(40, 100), vec2(120, 100))
  wipe(tab)
  expect tab.texts(css(".rack li small")) == ["My drawing", "2"]
  expect tab.is_visible("Lay stencil 2") and not tab.is_visible("Lay stencil 1")
}
