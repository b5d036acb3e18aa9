// Which pictures the album keeps and shows, and which sheets are still waiting for theirs.
import ./rules/paper { Impression }

// The printmaker never tires, so beyond this many pictures, only the player's are kept.
const most_sheets = 24

// `number` counts from 1. A sheet `is_players` if the player asked for any of its pressings. It
// only ever gains `prints`, so their count tells one picture of it from another.
pub data Label { number: Int, prints: Int, is_finished: Bool, is_players: Bool }

pub data Sheet { label: Label, impressions: List<Impression> }
  where label.prints == impressions.size

pub data Picture<Contents> { label: Label, file: Contents }

// It has no file until its sheet's picture is ready.
pub data Page<Contents> { label: Label, file: Contents? }

// `waiting` runs from the oldest, and `pictures` from the newest. `must_show` has the sheets that
// were waiting when the album was last opened, as they were then. Each gets a page at once, and
// that takes no picture with fewer prints.
pub type Shelf<Contents: Copy> {
  pub readonly waiting: List<Sheet> = [],
  pub readonly pictures: List<Picture<Contents>> = [],
  pub readonly must_show: List<Label> = [],
}
  claim every method except [open] { @must_show == old @must_show }
  // A sheet is only let go in exchange for its picture.
  claim every method except [add_picture] { (old @waiting).is_prefix_of(@waiting) }
  claim every method except [add_picture] { identical(@pictures, old @pictures) }
  // The album never loses a sheet of the player's.
  claim every method {
    every picture in old @pictures {
      if picture.label.is_players {
        @pictures.any(kept => kept.label.number == picture.label.number)
      }
    }
  }

pub fn Shelf.new() -> Shelf<Contents> { Shelf {} }

pub fn Shelf.add_sheet(edit self, take sheet: Sheet) {
  claim @waiting == old @waiting + [old sheet]

  @waiting.push(sheet)
}

pub fn Shelf.open(edit self, take desk_sheet: Sheet) {
  claim @waiting == old @waiting + [old desk_sheet]
  claim @must_show == @waiting.map(sheet => sheet.label)

  @add_sheet(desk_sheet)
  @must_show = @waiting.map(sheet => sheet.label)
}

// The picture is of this sheet, and has all the prints that it had when the album was opened.
spec fn Shelf.is_true_of(self, picture: Picture<Contents>, number: Int) -> Bool {
  picture.label.number == number and every label in @must_show {
    label.number != number or label.prints <= picture.label.prints
  }
}

// What the album shows, from the newest sheet.
pub fn Shelf.pages(self) -> List<Page<Contents>> {
  // A page has a true picture of its sheet if there is one, and never any other.
  claim every page in result {
    if page.file is some(file) {
      any picture in @pictures {
        @is_true_of(picture, page.label.number) and identical(picture.file, file)
      }
    } else {
      every picture in @pictures { not @is_true_of(picture, page.label.number) }
    }
  }

  // No sheet is left out, unless it has been finished since the album was opened.
  claim every picture in @pictures {
    result.any(page => page.label.number == picture.label.number)
  }

  claim every sheet in @waiting {
    if @must_show.has(sheet.label) { result.any(page => page.label.number == sheet.label.number) }
  }

  var labels = @pictures.map(picture => picture.label)
  for done, sheet in @waiting {
    invariant every picture in @pictures {
      labels.any(label => label.number == picture.label.number)
    }

    invariant every earlier in @waiting[..done] {
      if @must_show.has(earlier.label) { labels.any(label => label.number == earlier.label.number) }
    }

    if not @must_show.has(sheet.label) { continue }
    labels.retain(label => label.number != sheet.label.number)
    labels.insert(0, sheet.label)
  }

  labels.map(label => Page { label, file: @true_file(label.number) })
}

fn Shelf.true_file(self, number: Int) -> Contents? {
  for picture in @pictures {
    if picture.label.number != number { continue }
    if not @must_show.any(label => label.number == number and label.prints > picture.label.prints) {
      return picture.file
    }
  }

  none
}

// `file` shows the first sheet that's waiting. It replaces any earlier picture of the same sheet.
pub fn Shelf.add_picture(edit self, take file: Contents) {
  require not @waiting.is_empty()
  claim @waiting == (old @waiting)[1..]

  // The limit is written out again here, so that a slip in the constant breaks the claim.
  spec first = (old @waiting)[0].label
  spec others = old @pictures.filter(other => other.label.number != first.number)
  spec recent = min(others.size, 24 - 1)
  claim @pictures[0].label == first and identical(@pictures[0].file, old file)
  claim identical(
    @pictures[1..],
    others[..recent] + others[recent..].filter(other => other.label.is_players),
  )

  label = @waiting.remove(0).label
  @pictures.retain(other => other.label.number != label.number)
  older = @pictures[min(@pictures.size, most_sheets - 1)..].filter(other => other.label.is_players)
  @pictures.truncate(most_sheets - 1)
  @pictures.append(older)
  @pictures.insert(0, Picture { label, file })
}
