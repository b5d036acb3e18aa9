// The album's pages, against a slow model. Here, a picture's file is the very sheet that it shows.
import ./rules/paper { Slip }

// The GPU may be slow or gone, so a picture can come at any time, or never.
type Move = print | finish_sheet | open_album | take_picture

fn sheet_of(number: Int, prints: Int, is_finished: Bool) -> Sheet {
  print = Impression { stamp: 0, slip: Slip {}, specks: [], asker: :player }
  Sheet {
    label: Label { number, prints, is_finished, is_players: prints > 0 },
    impressions: List.filled(prints, print),
  }
}

// `at_opening` has how many prints each sheet had when the album was opened, from Sheet 1.
fn expect_true_pages(pages: [Page<Sheet>], at_opening: [Int], taken: [Sheet]) {
  numbers = pages.map(page => page.label.number)
  expect numbers == List.filled_by(pages.size, k => pages.size - k)
    and pages.size >= at_opening.size
  for page in pages {
    number = page.label.number
    needed = at_opening.get(number - 1) else 0
    expect page.file == taken.last_where(
      sheet => sheet.label.number == number and sheet.impressions.size >= needed
    )
    expect page.label.is_finished or number >= at_opening.size
  }
}

test "each sheet has a page, with its latest picture unless that lacks a print" (
  moves: [Move; 20],
) {
  var shelf = Shelf<Sheet>(), taken = List<Sheet>()
  var prints: List<Int> = [0], at_opening = List<Int>()
  for move in moves[..] + [Move.open_album] + List.filled(moves.size + 1, Move.take_picture) {
    (number, on_desk) = (prints.size, prints[prints.size - 1])
    match move {
      :print => prints[number - 1] += 1
      :finish_sheet => if on_desk > 0 {
        shelf.add_sheet(sheet_of(number, on_desk, true))
        prints.push(0)
      }
      :open_album => {
        shelf.open(sheet_of(number, on_desk, false))
        at_opening = prints
      }
      :take_picture => if shelf.waiting.first() is some(sheet) {
        taken.push(sheet)
        shelf.add_picture(sheet)
      }
    }

    expect_true_pages(shelf.pages(), at_opening, taken)
  }

  expect shelf.pages().map(page => page.file?.impressions.size)
    == prints.reversed().map(n => some(n))
}
