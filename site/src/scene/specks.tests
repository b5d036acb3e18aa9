test "a packed speck keeps its place and its ink" (speck: Speck) {
  dot = unpack(pack(speck))
  expect (dot.at - vec2(F32(speck.x), F32(speck.y)) / 256).length() < 0.1
  expect dot.ink == Int(speck.ink)
}
