// Where the mark goes when New sheet is asked for, and when that's stopped.
import shading { vec2 }
import test_tabs { BrowserTab, wait }
import ./helpers { drag, marked_stamps, on_stamp, open_studio, print_bar }

fn click_stamp(tab: BrowserTab, stamp: Int) {
  middle = on_stamp(F32(stamp % 3), F32(stamp / 3), vec2(80, 100))
  drag(tab, middle, middle)
}

test "a New sheet that's stopped puts the mark back, unless it has been moved" with test_tabs {
  set_time_limit(5m)
  tab = open_studio()
  print_bar(tab)
  click_stamp(tab, 1)
  for asked in [["Dust all", "New sheet"][..], ["Dust all", "New sheet", "New sheet"][..]] {
    for button in asked { tab.click(button) }
    wait(1s)
    expect marked_stamps(tab) == [0]
    tab.click("Stop")
    expect marked_stamps(tab) == [1]
  }

  tab.click("New sheet")
  wait(500ms)
  tab.press("escape")
  expect marked_stamps(tab) == [1]

  for button in ["Dust all", "New sheet"] { tab.click(button) }
  click_stamp(tab, 4)
  tab.click("Stop")
  expect marked_stamps(tab) == [4]
}
