type Id = Text where it.size > 0

test "any id comes back as it went in, and is the same only as itself" (texts: List<Id>) {
  listed = Ids.of(texts.map(text => Text(text)))
  for row, text in texts {
    expect listed.text(row) == text
    for other, other_text in texts {
      expect listed.is_same(row, listed, other) == (text == other_text)
    }
  }
}

test "ids of around eight bytes stay apart" {
  texts: List<Text> = [
    "1234567",
    "1234567\u{0}",
    "12345678",
    "123456789",
    "1",
    "12345678\u{0}",
    "é",
  ]
  listed = Ids.of(texts)
  var backward = Ids()
  for row in reverse 0..texts.size { backward.push_from(listed, row) }
  expect List.filled_by(texts.size, row => backward.text(row)) == texts.reversed()
  expect Set.of(listed.keys).size == texts.size
}

test "two long ids with one hash aren't the same" {
  first = Ids.of(["the first long id"])
  second = Ids { ..Ids.of(["another long id"]), keys: first.keys }
  expect not first.is_same(0, second, 0)
}

test "one character that isn't printable ASCII is noticed, wherever it is in a batch" {
  (before, after) = ("a".repeat(each(0..10)), "z".repeat(each(0, 1, 9)))
  for code in 0..256 {
    listed = Ids.of(["1", "a long id", "{before}{Char(u8(code))}{after}", "2"])
    expect listed.are_printable_ascii() == (32 <= code <= 126)
  }
}
