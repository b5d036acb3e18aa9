// When Escape stops a job, and when it only cancels a shape or closes a dialog.
import shading { vec2 }
import test_tabs { css, wait }
import ./helpers/ledgers { read_ledger }
import ./helpers/looks { is_paper, shows_below }
import ./helpers/pages {
  FixedSeed, drag, on_stamp, open_studio, point_at, restart_gpu, says_called_off,
}
import ./opening { Seeds }

with test_tabs, Seeds = FixedSeed { seed: 7 }

test "Escape calls off a pressing, wherever the focus is, and though a tip is showing" {
  set_time_limit(5m)
  tab = open_studio()
  for place in ["Press", "Run off six", "Words to letter", css("canvas")] {
    tab.click("Press")
    tab.focus(place)
    tab.hover(place)
    wait(500ms)
    expect tab.count(css("[role=tooltip]")) == (if place == "Run off six" { 1 } else { 0 })
    tab.press("escape")
    wait(100ms)
    expect says_called_off(tab)
    wait(400ms)
    expect tab.is_visible("Let her print")
  }

  tab.press("escape")
  wait(100ms)
  expect tab.is_visible("Let her print")
}

test "Escape does nothing while she works, and her pressing prints after Take over and Stop" {
  set_time_limit(5m)
  tab = open_studio(address: "/")
  paper_before = read_ledger(tab).paper
  while not tab.has_text(css("hgroup"), "A speck jumps only if") {
    tab.press("escape")
    wait(100ms)
    expect tab.is_visible("Take over")
  }

  wait(750ms)
  tab.click("Take over")
  tab.click("Stop")
  wait(600ms)
  expect tab.is_visible("Stop") and not says_called_off(tab)
  wait(1200ms)
  restart_gpu(tab)
  expect tab.is_visible("Let her print") and read_ledger(tab).paper != paper_before
  expect shows_below(tab, on_stamp(0, 1, vec2(80, 0)), 8, frame => not is_paper(frame))
}

test "an Escape that cancels a shape leaves the dusting alone, even if held, and the next stops it" {
  set_time_limit(5m)
  tab = open_studio()
  for button in ["Box", "Dust all"] { tab.click(button) }
  point_at(tab, vec2(20, 40))
  tab.pointer_down()
  point_at(tab, vec2(140, 90))
  tab.key_down("escape")
  tab.key_repeat("escape")
  tab.key_up("escape")
  tab.pointer_up()
  wait(300ms)
  expect tab.is_visible("Stop") and tab.is_disabled("Lay my drawing")

  tab.press("escape")
  wait(100ms)
  expect tab.is_visible("Let her print")
}

test "an Escape that closes a dialog stops nothing" {
  set_time_limit(5m)
  tab = open_studio()
  drag(tab, vec2(40, 100), vec2(120, 100))
  for button in ["Wipe", "Run off six"] { tab.click(button) }
  wait(100ms)
  for button in ["How it works", "Album", "Remove stencil 1"] {
    tab.click(button)
    wait(100ms)
    expect tab.count(css("dialog[open]")) == 1
    tab.press("escape")
    wait(500ms)
    expect tab.count(css("dialog[open]")) == 0 and tab.is_visible("Stop")
  }

  tab.press("escape")
  wait(100ms)
  expect tab.is_visible("Let her print")
}
