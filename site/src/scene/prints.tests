import test_tabs { BrowserTab, TestColor, wait }
import ../helpers/inking { Inking, Spot, looks_like }
import ../helpers/ledgers { ledger_text }
import ../helpers/looks { color_at }
import ../helpers/pages { FixedSeed, on_stamp, open_studio, redraw, restart_gpu }
import ../opening { Seeds }
import ../world { World }

with test_tabs, Seeds = FixedSeed { seed: 7 }

fn colors_at(tab: BrowserTab, spots: [Spot]) -> List<TestColor> {
  spots.map(spot => {
    cell = vec2(F32(spot.x), F32(spot.y)) / 256
    color_at(tab, on_stamp(F32(spot.stamp % 3), F32(spot.stamp / 3), cell))
  })
}

// Reading a pixel is slow, so this takes just nine specks from each impression.
fn samples_of(sheet: [Impression]) -> List<Spot> {
  inked = Inking(sheet)
  sheet.flat_map(impression => {
    pure = inked.pure_spots(impression)
    List.filled_by(9, k => pure[pure.size * k / 9])
  })
}

test "the desk shows each of her impressions, and later work doesn't change a pixel of them" {
  set_time_limit(10m)
  tab = open_studio(address: "/")
  spots = samples_of(World.under_way(7).studio.workshop.sheet)
  at_first = colors_at(tab, spots)

  // A cell is less than a pixel here, so the edge of a mark blends with what's beside it.
  for start in 0..spots.size by 9 {
    expect List.filled_by(9, k => start + k).count(k => looks_like(at_first[k], spots[k].ink)) >= 6
  }

  for button in ["Dust all", "Press", "Wipe"] { tab.click(button) }
  wait(8s)
  redraw(tab)
  expect colors_at(tab, spots) == at_first
}

test "losing the GPU loses no print and no count" {
  set_time_limit(10m)
  tab = open_studio(address: "/")
  tab.click("Take over")
  tab.click("Wipe")
  wait(6s)
  redraw(tab)
  spots = samples_of(World.under_way(7).studio.workshop.sheet)
  (colors, figures) = (colors_at(tab, spots), ledger_text(tab))
  expect figures[1] == "Air 0 specks 0 charge"

  restart_gpu(tab)
  wait(1s)
  redraw(tab)
  expect colors_at(tab, spots) == colors and ledger_text(tab) == figures
}

test "the prints are still on the desk when the GPU was lost and found in a hidden tab" {
  set_time_limit(10m)
  tab = open_studio(address: "/")
  spots = samples_of(World.under_way(7).studio.workshop.sheet)
  colors = colors_at(tab, spots)

  // The blank stamps are drawn as the GPU is found, so the tab has to be drawing then.
  tab.hide()
  tab.set_gpu_drawing(true)
  tab.lose_gpu(missing_for: 1s)
  wait(5s)
  tab.show()
  redraw(tab, duration: 150ms)
  expect colors_at(tab, spots) == colors
}
