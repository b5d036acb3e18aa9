test "writing fills the space that was measured for it" {
  var sketch = Sketch()
  write(edit sketch, "MOTH", vec2(10, 20), 12, 1)
  ends = sketch.segments.flat_map(segment => [segment.from.at, segment.to.at])
  (low, high) = (ends.map(end => end.x).min() else 0, ends.map(end => end.x).max() else 0)
  expect low == 10 and (high - 10 - width_of("MOTH", 12)).abs() < 0.01
  expect ends.all(end => 20 <= end.y <= 32)
}

expect not can_write("moth")

test "just A to Z, 0 to 9, space, period and hyphen are taken, and lower case becomes capitals" {
  var taken = "", written = ""
  for code in 0..0x2000 {
    typed = "{Char(code)}"
    expect (refusal_of(typed) is none) == (wording_of(typed) is not none)
    if wording_of(typed) is some(wording) {
      taken.add(typed)
      written.add(wording)
    }
  }

  expect taken == " -.0123456789ABCDEFGHIJKLMNOPQRSTUVWXYZabcdefghijklmnopqrstuvwxyz"
  expect written == " -.0123456789ABCDEFGHIJKLMNOPQRSTUVWXYZABCDEFGHIJKLMNOPQRSTUVWXYZ"
}

test "a refusal names the letter, or else the length" {
  expect refusal_of("Café") is some(message) and message.starts_with("There's no “é”.")
  expect wording_of("Café") is none
  expect refusal_of("sixteen letters.") is none and wording_of("sixteen letters.") is not none
  expect refusal_of("seventeen letters") == "That's 17 characters, and the most is 16."
  expect wording_of("seventeen letters") is none
}

test "whatever is refused has a message" (typed: Text) {
  expect (refusal_of(typed) is none) == (wording_of(typed) is not none)
}

test "no two characters are written alike" {
  expect Set.of("ABCDEFGHIJKLMNOPQRSTUVWXYZ0123456789 .-".bytes.map(strokes_of)).size == 39
}
