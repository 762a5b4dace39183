import ./unicode_sets { characters }

test "a loose key ignores accents, punctuation and all spaces too" {
  (one, other) = each(
    ("King's Cross", "Kings Cross"),
    ("Châtelet", "CHATELET"),
    ("Şişli", "SISLI"),
    ("Kadıköy", "Kadikoy"),
    ("Мой", "МОИ"),
    ("Θρᾴκη", "Θράκη"),
    ("Bay 1 12", "Bay 11 2"),
    ("Bay 1.2", "Bay 1 2"),
    ("Straße (Ost)", "STRASSE\u{ff0f}OST"),
  )

  expect stop_key(one) != stop_key(other) and loose_key(one) == loose_key(other)
}

test "a loose key keeps letters, digits, symbols and other marks" {
  (one, other) = each(
    ("Main St", "Main Street"),
    ("Pier 1", "Pier 2"),
    ("A+B", "AB"),
    ("A^B", "AB"),
    ("Łódź", "Lodz"),
    ("कमल", "कमला"),
    ("バス", "ハス"),
    ("a\u{2b8}", "a"),
    ("a\u{2c0}", "a"),
    ("a\u{2ff}", "a"),
    ("a\u{370}", "a"),
    ("a\u{1ab0}", "a"),
  )

  expect loose_key(one) != loose_key(other)
}

test "no accent, punctuation, apostrophe, dash or space is left in a loose key" {
  accents = List.filled_by(0x70, offset => Char.of(u32(0x300 + offset)) else panic("it's a mark"))
  others = characters("Punctuation") + characters("White_Space") + "ʼ´`\u{ff40}−⁻".char_list()
  for ignored in accents + others {
    expect loose_key("{ignored}Bay{ignored}1{ignored}2{ignored}") == "bay12"
    expect loose_key("{ignored}") == ""
  }
}

// This goes the other way around from the program, which drops characters before it takes the key.
test "any character's loose key is its stop key, less what's ignored" {
  set_time_limit(120s)

  like_apostrophes = "\u{2b9}\u{2ba}\u{2bb}\u{2bc}\u{2bd}\u{2be}\u{2bf}".char_list()
  punctuation = Set.of(characters("Punctuation") + like_apostrophes)
  for typed in characters("Assigned") {
    // The iota subscript is an accent, but a stop key has it as a letter.
    plain = unicode.nfkd("{typed}")
    left = stop_key(
      if plain.contains("\u{345}") { plain.replace("\u{345}", "") } else { "{typed}" }
    )
      .char_list()
      .filter(kept => not (kept == ' ' or 0x300 <= Int(kept) <= 0x36f or punctuation.has(kept)))
    expect loose_key("{typed}").char_list() == left
  }
}
