// The button for whose turn it is, which says Take over, Stop or Let her print.
import test_tabs { BrowserTab, becomes_true, css, wait }
import ./helpers/ledgers { plate_charge }
import ./helpers/pages { ask_her_back, open_studio, print_bar }

with test_tabs

fn says(tab: BrowserTab, label: Str) -> Bool { tab.texts(css(".turn")) == [label] }

// The mouse goes down and up on the button, whatever that says and however it looks.
fn click_turn(tab: BrowserTab) {
  tab.hover(css(".turn"))
  tab.pointer_down()
  tab.pointer_up()
}

test "a double click on Stop keeps the sheet and the plate, and later clicks act at once" {
  set_time_limit(5m)
  tab = open_studio()
  print_bar(tab)
  tab.click("Run off six")
  wait(1s)
  for pause in [120ms, 700ms, 120ms] {
    click_turn(tab)
    wait(pause)
    expect says(tab, "Let her print")
  }

  wait(2s)
  expect plate_charge(tab) > 0 and tab.count(css(".rack li")) == 1
  tab.click("Album")
  expect becomes_true(5s, () => tab.texts(css("dialog h2")) == ["Sheet 1, on the desk"])
  expect tab.is_disabled("Older")
  tab.click("Close")

  for label in ["Take over", "Let her print"] {
    click_turn(tab)
    wait(120ms)
    expect says(tab, label)
  }
}

// The ways in which the button can come to say Let her print.
type Change =
  | stopped
  | escaped
  | called_off
  | ended
  | stopped_twice
  | taken_over
  | tool_picked_up
  | stopped_with_no_gpu

// This starts with the focus on the button, which says Let her print, and leaves it there.
fn bring_about(tab: BrowserTab, change: Change) {
  if change == :stopped_with_no_gpu { tab.lose_gpu(missing_for: 1m) }
  tab.press(match change {
    :taken_over | :tool_picked_up => "enter"
    :called_off => "p"
    else => "w"
  })

  wait(300ms)
  expect says(tab, "Stop") or says(tab, "Take over")
  expect not looks_unavailable(tab)
  match change {
    :stopped | :called_off | :stopped_with_no_gpu | :taken_over => click_turn(tab)
    :escaped => tab.press("escape")
    :ended => {}
    :tool_picked_up => tab.press("l")
    :stopped_twice => {
      click_turn(tab)
      wait(200ms)
      bring_about(tab, :stopped)
    }
  }

  expect becomes_true(if change is :ended | :called_off { 1100ms } else { 70ms }, () => {
    says(tab, "Let her print")
  })
}

fn looks_unavailable(tab: BrowserTab) -> Bool {
  tab.attribute(css(".turn"), "aria-disabled") == "true"
}

fn use_turn(tab: BrowserTab, way: Str) {
  match way {
    "click" => click_turn(tab)
    "tap" => {
      tab.finger_down(css(".turn"), 10.0, 10.0)
      tab.finger_up()
    }
    else => tab.press(way)
  }
}

test "however it came to say so, Let her print does nothing for a second, and keeps the focus" {
  set_time_limit(5m)
  tab = open_studio()
  ways = ["click", "tap", "enter", "space"]
  tab.focus(css(".turn"))
  for index, change in Change.all {
    wait(1s)
    bring_about(tab, change)
    for pause in [120ms, 700ms, 100ms] {
      wait(pause)
      for way in ways { use_turn(tab, way) }
      expect says(tab, "Let her print") and looks_unavailable(tab) and tab.is_focused(css(".turn"))
    }

    // None of those is put off till later, or makes the wait longer.
    wait(100ms)
    expect says(tab, "Let her print") and not looks_unavailable(tab)
    for label in ["Take over", "Let her print"] {
      use_turn(tab, ways[index % ways.size])
      wait(120ms)
      expect says(tab, label)
    }
  }
}

test "a double click on Take over, as the page opens, leaves the desk the player's" {
  set_time_limit(5m)
  tab = open_studio(address: "/")
  click_turn(tab)
  wait(each(0ms, 120ms))
  click_turn(tab)
  wait(1200ms)
  expect says(tab, "Let her print")
}

test "picking up a tool takes over from her, and she can be asked back" {
  set_time_limit(5m)
  tab = open_studio(address: "/")
  expect tab.is_visible("Take over") and tab.has_text(css("hgroup"), "rush to the edges")
  tab.press("l")
  wait(300ms)
  expect tab.is_visible("Pick a color and dust the plate, or wipe it to draw afresh.")
  expect tab.attribute("Light pen", "aria-pressed") == "true"

  ask_her_back(tab)
  wait(100ms)
  expect tab.is_visible("Take over")
}

test "Let her print has a tip about the plate and the sheet, which Take over doesn't show" {
  set_time_limit(5m)
  tab = open_studio()
  tab.focus("Album")
  tab.press("tab")
  wait(1s)
  for words in ["She wipes the plate", "puts the sheet in the album and takes a new one"] {
    expect tab.has_text(css("[role=tooltip]"), words)
  }

  tab.press("enter")
  wait(500ms)
  expect tab.is_visible("Take over") and tab.texts(css("[role=tooltip]")).is_empty()
}
