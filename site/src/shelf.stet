// Which pictures the album keeps, and which sheets are still waiting for theirs.
import ./rules/paper { Impression }

// The printmaker never tires, so beyond this many pictures, only the player's are kept.
const most_sheets = 24

// `number` counts from 1. A sheet `is_players` if the player asked for any of its pressings.
pub data Label { number: Int, is_finished: Bool, is_players: Bool }

pub data Sheet { label: Label, impressions: List<Impression> }

pub data Picture<Contents> { label: Label, file: Contents }

// `waiting` runs from the oldest, and `pictures` from the newest.
pub type Shelf<Contents: Copy> {
  pub readonly waiting: List<Sheet> = [],
  pub readonly pictures: List<Picture<Contents>> = [],
}
  // A sheet is only let go in exchange for its picture.
  claim every method except [add_picture] { (old @waiting).is_prefix_of(@waiting) }
  claim every method except [add_picture] { identical(@pictures, old @pictures) }
  // The album never loses a sheet of the player's.
  claim every method {
    every picture in old @pictures {
      if picture.label.is_players {
        @pictures.any(kept => kept.label.number == picture.label.number)
      }
    }
  }

pub fn Shelf.new() -> Shelf<Contents> { Shelf {} }

pub fn Shelf.add_sheet(edit self, take sheet: Sheet) {
  claim @waiting == old @waiting + [old sheet]

  @waiting.push(sheet)
}

// `file` shows the first sheet that's waiting. It replaces any earlier picture of the same sheet.
pub fn Shelf.add_picture(edit self, take file: Contents) {
  require not @waiting.is_empty()
  claim @waiting == (old @waiting)[1..]

  // The limit is written out again here, so that a slip in the constant breaks the claim.
  spec first = (old @waiting)[0].label
  spec others = old @pictures.filter(other => other.label.number != first.number)
  spec recent = min(others.size, 24 - 1)
  claim @pictures[0].label == first and identical(@pictures[0].file, old file)
  claim identical(
    @pictures[1..],
    others[..recent] + others[recent..].filter(other => other.label.is_players),
  )

  label = @waiting.remove(0).label
  @pictures.retain(other => other.label.number != label.number)
  older = @pictures[min(@pictures.size, most_sheets - 1)..].filter(other => other.label.is_players)
  @pictures.truncate(most_sheets - 1)
  @pictures.append(older)
  @pictures.insert(0, Picture { label, file })
}
