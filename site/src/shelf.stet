// Which pictures the album keeps, and which sheets are still waiting for theirs.
import ./rules/paper { Impression }

// The printmaker never tires, so the oldest pictures have to go.
const most_sheets = 24

// `number` counts from 1. A sheet `is_players` if the player has pressed any of its stamps.
pub data Label { number: Int, is_finished: Bool, is_players: Bool }

pub data Sheet { label: Label, impressions: List<Impression> }

pub data Picture<Contents> { label: Label, file: Contents }

// `waiting` runs from the oldest, and `pictures` from the newest.
pub type Shelf<Contents> {
  pub readonly waiting: List<Sheet> = [],
  pub readonly pictures: List<Picture<Contents>> = [],
}
  // A sheet is only let go in exchange for its picture.
  claim every method except [add_picture] { (old @waiting).is_prefix_of(@waiting) }
  claim every method except [add_picture] { identical(@pictures, old @pictures) }
  // The album never loses a sheet of the player's.
  claim every method {
    every picture in old @pictures {
      if picture.label.is_players {
        @pictures.any(kept => kept.label.number == picture.label.number)
      }
    }
  }

pub fn Shelf.new() -> Shelf<Contents> { Shelf {} }

pub fn Shelf.add_sheet(edit self, take sheet: Sheet) {
  claim @waiting == old @waiting + [old sheet]

  @waiting.push(sheet)
}

// `file` shows the first sheet that's waiting. It replaces any earlier picture of the same sheet.
pub fn Shelf.add_picture(edit self, take file: Contents) {
  require not @waiting.is_empty()
  claim @waiting == (old @waiting)[1..]

  // The limit is written out again here, so that a slip in the constant breaks the claim.
  spec first = (old @waiting)[0].label
  spec others = old @pictures.filter(other => other.label.number != first.number)
  claim @pictures.size == min(others.size + 1, 24)
  claim @pictures[0].label == first and identical(@pictures[0].file, old file)
  claim every at in 1..@pictures.size { identical(@pictures[at], others[at - 1]) }

  label = @waiting.remove(0).label
  @pictures.retain(other => other.label.number != label.number)
  @pictures.insert(0, Picture { label, file })
  @pictures.truncate(most_sheets)
}
