fn figure(form: Form, from: Vec2, to: Vec2, radius: F32 = 1) -> Figure {
  Figure { pen: :charge, form, from, to, radius }
}

// Each cell's center, and its amount.
fn cells_of(drawn: Figure) -> List<(Vec2, Int)> {
  made = drawn.stencil()
  List.filled_by(
    160 * 200,
    cell => (vec2(F32(cell % 160), F32(cell / 160)) + 0.5, Int(made.at(cell))),
  )
}

// The corners of the box around all the cells that get at least half of the pen.
fn extent_of(drawn: Figure) -> (Vec2, Vec2) {
  var low = vec2(999, 999), high = vec2(-999, -999)
  for (at, amount) in cells_of(drawn) {
    if amount >= 12 { (low, high) = (low.min(at - 0.5), high.max(at + 0.5)) }
  }

  (low, high)
}

test "a filled box covers just what was dragged, whatever the pen's size and the direction" {
  (from, to) = each((vec2(10, 20), vec2(50, 90)), (vec2(50, 20), vec2(10, 90)))
  for (at, amount) in cells_of(figure(:filled_box, from, to, radius: 20)) {
    expect amount == if 10 < at.x < 50 and 20 < at.y < 90 { 24 } else { 0 }
  }
}

test "a box's outline has the pen's size on every side, and nothing inside" {
  for (at, amount) in cells_of(figure(:box, vec2(152, 162), vec2(8, 8), radius: 3)) {
    inward = min(min(at.x - 8, 152 - at.x), min(at.y - 8, 162 - at.y))
    if -1 < inward < 3 { expect amount == 24 }
    if inward.abs() > 3 { expect amount == 0 }
  }
}

test "an oval in a square is a disc or a ring" {
  form = each(Form.oval, :filled_oval)
  for (at, amount) in cells_of(figure(form, vec2(40, 45), vec2(120, 125), radius: 4)) {
    beyond = (at - vec2(80, 85)).length() - 40
    depth = if form == :oval { 4 - beyond.abs() } else { -beyond }
    expect (F32(amount) - saturate(depth + 0.5) * 24).abs() < 1.2
  }
}

test "a filled oval reaches each side of its box, and has an ellipse's area" {
  oval = figure(:filled_oval, vec2(20.5, 150.5), vec2(140.5, 110.5))
  expect (cells_of(oval).sum(cell => cell.1) / 24 - 3770).abs() < 10
  expect extent_of(figure(:filled_oval, vec2(20, 150), vec2(140, 110)))
    == (vec2(20, 110), vec2(140, 150))
}

test "letters fill their box one way, and are in the middle of it the other" {
  expect extent_of(figure(:letters("HOHOH"), vec2(10, 50), vec2(150, 150)))
    == (vec2(10, 83), vec2(150, 117))
  expect extent_of(figure(:letters("H"), vec2(150, 110), vec2(10, 50)))
    == (vec2(58, 50), vec2(102, 110))
}

test "what's off the plate is cut off, and the rest is where it would have been" {
  form = each(Form.line, :box, :oval, :filled_box, :filled_oval, :letters("MW"))
  whole = cells_of(figure(form, vec2(10, 60), vec2(90, 140)))
  for cell, (at, amount) in cells_of(figure(form, vec2(110, 160), vec2(190, 240))) {
    moved = if at.x > 100 and at.y > 100 { whole[cell - 100 * 160 - 100].1 } else { 0 }
    expect (amount - moved).abs() <= 1
  }
}

test "there's nothing to fill or letter in a flat box, and nothing to write with no letters" {
  for form in [Form.filled_box, :filled_oval, :letters("A")] {
    expect figure(form, vec2(10, 50.5), vec2(90, 50.5)).stencil().is_blank()
  }

  expect figure(:letters(each("", "  ")), vec2(10, 50), vec2(90, 90)).stencil().is_blank()
}

type Place = Int where -400 <= it <= 400

test "filled shapes and letters stay in their box, wherever it's dragged" (places: [Place; 4]) {
  (from, to) = (vec2(F32(places[0]), F32(places[1])) / 2, vec2(F32(places[2]), F32(places[3])) / 2)
  (low, high) = (from.min(to) - 0.5, from.max(to) + 0.5)
  for form in [Form.filled_box, :filled_oval, :letters("WQ-0.")] {
    expect cells_of(figure(form, from, to))
      .all(((at, amount)) => amount == 0 or at.max(low).min(high) == at)
  }
}
