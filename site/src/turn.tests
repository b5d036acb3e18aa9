// That a press which was meant for Stop or Take over doesn't give her the desk.
import test_tabs { BrowserTab, becomes_true, css, wait }
import ./helpers { open_studio, plate_charge, print_bar }

with test_tabs

fn says(tab: BrowserTab, label: Str) -> Bool { tab.texts(css(".turn")) == [label] }

// The mouse goes down and up on the button, whatever that says and however it looks.
fn click_turn(tab: BrowserTab) {
  tab.hover(css(".turn"))
  tab.pointer_down()
  tab.pointer_up()
}

test "a double click on Stop keeps the sheet and the plate, and later clicks act at once" {
  set_time_limit(5m)
  tab = open_studio()
  print_bar(tab)
  tab.click("Run off six")
  wait(1s)
  for pause in [120ms, 700ms, 120ms] {
    click_turn(tab)
    wait(pause)
    expect says(tab, "Let her print")
  }

  wait(2s)
  expect plate_charge(tab).starts_with("+") and tab.count(css(".rack li")) == 1
  tab.click("Album")
  expect becomes_true(5s, () => tab.texts(css("dialog h2")) == ["Sheet 1, on the desk"])
  expect tab.is_disabled("Older")
  tab.click("Close")

  for label in ["Take over", "Let her print"] {
    click_turn(tab)
    wait(120ms)
    expect says(tab, label)
  }
}
