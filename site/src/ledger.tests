import test_tabs { wait }
import ./helpers/ledgers { Place, Rows, ledger_text, read_ledger, strip_width }
import ./helpers/pages { FixedSeed, open_studio }
import ./opening { Seeds }
import ./world { World }

with test_tabs, Seeds = FixedSeed { seed: 7 }

test "an empty desk has nothing in any place" {
  set_time_limit(5m)
  expect ledger_text(open_studio()) == [
    "Plate 0 specks 0 charge",
    "Air 0 specks 0 charge",
    "Paper 0 specks 0 charge",
    "Tray 0 specks 0 charge",
    "Source 0 from jars 0 in earth",
  ]
}

// The signs are those of a dusting, in which the plate still has more charge than its powder.
fn rows_for(counted: Accounts) -> List<Text> {
  [
    row_for("Plate", counted.plate, "+"),
    row_for("Air", counted.air, "−"),
    row_for("Paper", counted.paper, "−"),
    row_for("Tray", counted.tray, "−"),
    "Source {counted.puffed.total().with_commas()} from jars +{counted.earth.with_commas()} in earth",
  ]
}

fn row_for(name: Str, holding: Holding, sign: Str) -> Text {
  (specks, charge) = (holding.powder.total(), holding.charge.abs())
  "{name} {specks.with_commas()} specks {sign}{charge.with_commas()} charge"
}

test "each place has its own figures and its own strip of inks, at most a third of a second old" {
  set_time_limit(5m)
  tab = open_studio(address: "/")
  wait(850ms)
  shown = ledger_text(tab)

  // The same world is run here, to the step at which the page last counted.
  var world = World.under_way(7)
  while world.studio.time < 1.0 and rows_for(accounts.of(world.studio.workshop)) != shown {
    world.step()
  }

  counted = accounts.of(world.studio.workshop)
  expect shown == rows_for(counted) and world.studio.time > 2.0 / 3.0

  // No two places have the same figures, so one couldn't stand in for another.
  places = [counted.plate, counted.air, counted.paper, counted.tray]
  expect Set.of(places.map(place => place.powder.total())).size == 4
  for row, place in places {
    for ink in Ink.all {
      expect strip_width(tab, Place.all[row], ink) == place.powder.count(ink)
    }
  }
}

test "the ledger's specks add up to what has left the jars, and its charges cancel" {
  set_time_limit(5m)
  tab = open_studio(address: "/")
  wait(1s)
  Rows { plate, air, paper, tray, source } = read_ledger(tab)
  places = [plate, air, paper, tray]
  expect places.all(row => row.specks > 0) and places.sum(row => row.specks) == source.specks
  expect paper.specks > plate.specks + air.specks + tray.specks
  expect places.sum(row => row.charge) == -source.charge and plate.charge > 0 and air.charge < 0
}
