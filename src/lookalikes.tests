fn check_pair(paid: Str, absent: Str) { check([Ids.of([paid])], [Ids.of([absent])]) }

test "every format character is unseen, and is fine in an id that has no look-alike" {
  ranges = unicode.property_ranges("Cf") else panic("Unicode has that category")
  for range in ranges.chunks(2) {
    for code in range[0]..=range[1] {
      char = Char(u32(code))
      for id in ["{char}ann", "an{char}n", "ann{char}"] {
        expect check_pair(id, "ann") fails Mistake { .. }
        check_pair(id, "anne")
      }
    }
  }
}

test "a Braille blank is a space, and a Braille dot can be seen" {
  expect check_pair("c\u{2800}y", each("c y", "c\u{a0}y", "\u{2800}c y")) fails Mistake { .. }
  check_pair("c\u{2800}y", "cy")
  check_pair("cy\u{2801}", "cy")
}
