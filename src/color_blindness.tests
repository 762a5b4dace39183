import ./color { hex }

// These were worked out in Python. The first four go out of range, and the last is on the straight
// part of sRGB's curve.
test "colors are seen as the matrices say" {
  (given, seen) = each(
    ("#ff0000", "#6d5f00 #a39000 #ff000f"),
    ("#00ff00", "#ffe500 #efd63a #00f7d9"),
    ("#0000ff", "#0059ff #003dfb #006b96"),
    ("#ffff00", "#fff400 #fffa31 #ffeed9"),
    ("#da291c", "#645917 #8f7f0d #f10029"),
    ("#0057b8", "#0762bb #0053b6 #006f7f"),
    ("#fa9eb3", "#acaeb4 #c3bfb1 #ff97a5"),
    ("#6b8f5a", "#938756 #8d845d #6a8b82"),
    ("#0a0301", "#040401 #060501 #0c0202"),
  )

  expect Kind.all.map(kind => "{kind.simulate(hex(given))}").join(" ") == seen
}

test "every gray looks the same to everyone" {
  for level in 0..=255 {
    gray = Rgb { red: u8(level), green: u8(level), blue: u8(level) }
    expect Kind.all.all(kind => kind.simulate(gray) == gray)
  }
}

test "any two colors have a difference as seen, which is the same both ways" (
  kind: Kind,
  first: Rgb,
  second: Rgb,
) {
  expect kind.difference(first, second) == kind.difference(second, first)
}

test "a brown and a red that most riders can tell apart are alike to some" {
  (brown, red) = (hex("#b36305"), hex("#e32017"))
  expect color.difference(brown, red) == 20.64
  expect Kind.protanopia.difference(brown, red) == 7.93
  expect Kind.deuteranopia.difference(brown, red) == 1.91
}
