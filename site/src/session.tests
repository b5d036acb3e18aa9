// What becomes of the player's work when the browser takes its GPU away, or the page is left.
import shading { vec2 }
import test_tabs { BrowserTab, open_tab, wait }
import ./helpers/ledgers { read_ledger }
import ./helpers/looks { color_at, glows }
import ./helpers/pages { FixedSeed, ask_her_back, drag, open_studio, point_at, redraw }
import ./opening { Seeds }

with test_tabs, Seeds = FixedSeed { seed: 7 }

fn set_hidden(tab: BrowserTab, is_hidden: Bool) {
  if is_hidden { tab.hide() } else { tab.show() }
}

test "the desk is as it was and goes on working, whichever frames the tab misses" {
  set_time_limit(10m)
  tab = open_studio(address: "/")

  // Her dusting starts at the bottom, so no powder hides a line in the top margin.
  drag(tab, vec2(20, 3), vec2(140, 3))
  wait(300ms)
  before = read_ledger(tab).source.specks

  set_hidden(tab, each(false, true))
  tab.lose_gpu(missing_for: 1s)
  wait(1s)
  set_hidden(tab, each(false, true))
  wait(1100ms)
  tab.show()
  redraw(tab, duration: 150ms)
  expect read_ledger(tab).source.specks == before and glows(color_at(tab, vec2(80, 3)))

  tab.click("Dust all")
  wait(300ms)
  expect read_ledger(tab).source.specks != before
}

test "a puffer that's let go while there's no GPU stops puffing" {
  set_time_limit(5m)
  tab = open_studio()
  tab.click("Puffer")
  point_at(tab, vec2(80, 60))
  tab.pointer_down()
  wait(300ms)
  tab.lose_gpu(missing_for: 1s)
  wait(300ms)
  tab.pointer_up()
  wait(2200ms)
  before = read_ledger(tab).source.specks
  wait(400ms)
  expect before != 0 and read_ledger(tab).source.specks == before
}

test "the page says whose turn it is while there's no GPU, but the world waits" {
  set_time_limit(5m)
  tab = open_studio()
  tab.lose_gpu(missing_for: 1m)
  tab.click("Dust all")
  wait(5s)
  expect tab.is_visible("Stop") and read_ledger(tab).source.specks == 0
}

fn asks_before_reload(tab: BrowserTab) -> Bool {
  tab.reload()
  tab.browser_messages() == ["Leave site?"]
}

test "the browser asks before a reload throws away a print" {
  set_time_limit(5m)
  tab = open_studio()
  for button in ["Charge all", "Dust all", "Press"] { tab.click(button) }
  wait(7500ms)
  expect asks_before_reload(tab)
}

type Visit = watch | look_around | draw | drag_shape | puff | order_job

test "it asks once the player has done any work, even if she has the desk again, and not before" {
  set_time_limit(5m)
  tab = open_studio()
  visit = each(Visit.watch, :look_around, :draw, :drag_shape, :puff, :order_job)
  match visit {
    :watch => {}
    :look_around => {
      point_at(tab, vec2(80, 80))
      for button in ["Light pen", "Blue", "Album", "Close"] { tab.click(button) }
    }
    :draw => drag(tab, vec2(20, 50), vec2(120, 50))
    :drag_shape => {
      tab.click("Box")
      drag(tab, vec2(20, 50), vec2(120, 90))
    }
    :puff => {
      tab.click("Puffer")
      drag(tab, vec2(80, 80), vec2(80, 80))
    }
    :order_job => tab.click("Charge all")
  }

  wait(1200ms)
  ask_her_back(tab)
  wait(200ms)
  expect asks_before_reload(tab) == (visit is :draw | :drag_shape | :puff | :order_job)
}

test "a browser with no GPU is told so" {
  tab = open_tab("/")
  wait(50ms)
  expect tab.is_visible("This page needs WebGPU.")
}
