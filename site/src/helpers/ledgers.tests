// What tests use to read the page's ledger.
import test_tabs { BrowserTab, css, wait }
import ../rules/powder { Ink }

pub data Row { specks: Int, charge: Int }

// The source's specks are those that have left the jars, and its charge is the earth's.
pub data Rows { plate: Row, air: Row, paper: Row, tray: Row, source: Row }

pub const empty_row = Row { specks: 0, charge: 0 }

pub fn ledger_text(tab: BrowserTab) -> List<Text> { tab.texts(css(".ledger > div")) }

pub fn read_ledger(tab: BrowserTab) -> Rows {
  [plate, air, paper, tray, source] = ledger_text(tab).map(row_of) else panic("there are five rows")
  Rows { plate, air, paper, tray, source }
}

// The ledger is counted four times a second, so this waits for it to catch up.
pub fn next_ledger(tab: BrowserTab) -> Rows {
  wait(350ms)
  read_ledger(tab)
}

pub fn plate_charge(tab: BrowserTab) -> Int { next_ledger(tab).plate.charge }

fn row_of(text: Text) -> Row {
  (specks, charge) = match text.words().list() {
    [_, count, "specks", level, "charge"] => (count, level)
    ["Source", count, "from", "jars", level, "in", "earth"] => (count, level)
    else => panic("{text} isn't a row of the ledger")
  }

  row = Row { specks: number_of(specks), charge: number_of(charge) }
  expect charge.starts_with("+") == (row.charge > 0)
  row
}

fn number_of(word: Str) -> Int {
  number = word.replace(",", "").replace("−", "-").to_int() else panic("{word} isn't a number")
  expect word.ends_with(number.abs().with_commas())
  number
}

// The places, in the order of their rows.
pub type Place = plate | air | paper | tray

// How wide an ink's part of a place's strip is, in specks.
pub fn strip_width(tab: BrowserTab, place: Place, ink: Ink) -> Int {
  part = css(".ledger > div:nth-child({Int(place) + 1}) .ink-{ink.name}")
  style = tab.attribute(part, "style") else ""
  style.strip_prefix("flex-grow: ")?.strip_suffix(";")?.to_int() else panic("{style} has no width")
}
