// Which pictures the album keeps.

// The printmaker never tires, so the oldest pictures have to go.
const most_sheets = 24

// `number` is the sheet's, counting from 1.
pub data Picture<Contents> { number: Int, is_finished: Bool, file: Contents }

// `pictures` run from the one that was added last to the one that was added first.
pub type Shelf<Contents> { pub readonly pictures: List<Picture<Contents>> = [] }

pub fn Shelf.new() -> Shelf<Contents> { Shelf {} }

// A picture replaces any earlier one of the same sheet.
pub fn Shelf.add(edit self, take picture: Picture<Contents>) {
  // The limit is written out again here, so that a slip in the constant breaks the claim.
  spec others = old @pictures.filter(other => other.number != picture.number)
  claim @pictures.size == min(others.size + 1, 24)
  claim identical(@pictures[0], old picture)
  claim every at in 1..@pictures.size { identical(@pictures[at], others[at - 1]) }

  @pictures.retain(other => other.number != picture.number)
  @pictures.insert(0, picture)
  @pictures.truncate(most_sheets)
}
