import test_tabs { BrowserTab, becomes_true, css, wait }
import ./helpers { open_studio }

with test_tabs

fn shows(tab: BrowserTab, title: Str) -> Bool {
  becomes_true(5s, () => tab.texts(css("dialog h2")) == [title])
}

test "the album has the latest 24 sheets in order, counting the one on the desk" {
  set_time_limit(5m)
  tab = open_studio()
  for _ in 0..24 {
    tab.click("Press")
    tab.click("New sheet")
    wait(3600ms)
  }

  tab.click("Album")
  expect shows(tab, "Sheet 25, on the desk") and tab.is_disabled("Newer")
  for number in reverse 2..25 {
    tab.click("Older")
    expect tab.texts(css("dialog h2")) == ["Sheet {number}"]
  }

  expect tab.is_disabled("Older")
  tab.click("Newer")
  expect tab.texts(css("dialog h2")) == ["Sheet 3"]
}
