import sim

fn split(text: [u8], width: Size) -> List<List<Text>>? {
  found = Cells.of(Piece.of(text), width) catch _ { return none }
  List.filled_by(found.rows(), row => List.filled_by(width, at => Text(found.text(row, at))))
}

// What the library makes of ended lines, with each cell written as it has to be.
fn plain_split(text: [u8], width: Size) -> List<List<Text>>? {
  if text.last() is some(last) and last != '\n' { return none }
  rows = csv.rows("\n{try text.utf8()}", ',') catch _ { return none }
  if rows.any(row => row.size != width) { return none }
  rows.map(row => row.map(cell => {
    var written = List<u8>()
    ids.add_cell(edit written, cell)
    written.into_text_lossy()
  }))
}

test "any bytes are split as the CSV library splits them" (text: List<u8>) {
  expect split(text, 2) == plain_split(text, 2)
}

test "rows that are nearly right are split as the CSV library splits them" (rows: u8) {
  width = 2 + Sim.below(40)
  ending = sim.one_of(["\n", "\r\n"])
  usual = sim.one_of([["", "", ""], ["", "1", "é"], ["12.50", "0.00", "a long cell of text"]])
  var text = List<u8>()
  for _ in 0..rows % 8 {
    text.extend("{List.filled_by(width, _ => Text(sim.one_of(usual))).join(",")}{ending}")
  }

  for _ in 0..Sim.below(3) {
    at = Sim.below(text.size + 1)
    if Sim.below(4) == 0 { text.truncate(at) } else { text.insert(at, sim.one_of(",\n\r\"".bytes)) }
  }

  expect split(text, width) == plain_split(text, width)
}

fn quick_amount(cell: [u8], before: Str) -> Int {
  bytes = Piece.of(concat([before, ",", cell, "\n"])).bytes
  var amounts = [0]
  Cells { bytes, bounds: [bytes.size - cell.size - 2, bytes.size - 1], width: 1 }.amounts(
    0,
    0,
    edit amounts,
  )
  amounts[0]
}

test "an amount that's written the usual way is read in place" (cents: u32, before: Text) {
  amount = Int(cents) % 10.pow(1 + Sim.below(7))
  expect quick_amount(Money.units(amount).text(), before) == amount
}

test "with any one byte changed, an amount is read exactly or left for the library" {
  var cell = copy each("0.00", "98.76", "12345.67", "123456.78", ".50", "5.0").bytes
  at = each(0..cell.size)
  for byte in 0..256 {
    cell[at] = u8(byte)
    amount = quick_amount(cell, "99999999")
    expect amount == unusual or Money.read(cell.utf8_lossy()) == Money.units(amount)
  }
}

test "an id that's empty or has space around it is refused, with or without quotes" {
  found = Cells.of(Piece.of("{each("", " a", "a\t", "\" a,b\"", "\"a,b\n\"")},1\n"), 2)
  expect found.ids(0, 0, 1) fails Flawed {}
}

test "any of Unicode's spaces counts as space around an id" {
  space = each("\u{b}", "\u{85}", "\u{a0}", "\u{2009}", "\u{202f}", "\u{3000}")
  cell = each("{space}a", "a{space}", "\"a,b{space}\"")
  expect Cells.of(Piece.of("{cell},1\n"), 2).ids(0, 0, 1) fails Flawed {}

  inside = Cells.of(Piece.of("é{space}é,1\n"), 2)
  if space is "\u{b}" | "\u{85}" {
    expect inside.ids(0, 0, 1) fails Flawed {}  // These are control characters too.
  } else {
    expect inside.ids(0, 0, 1).text(0) == "é{space}é"
  }
}

// Whether the quick reader takes this id, both at the end of a piece and with more rows after it.
fn is_accepted(id: Str) -> List<Bool> {
  var row = List<u8>()
  ids.add_cell(edit row, id)
  [0, 8].map(more => {
    piece = Cells.of(Piece.of(concat([row, ",1\n", "b,2\n".repeat(more)])), 2)
    _ = piece.ids(0, 0, 1) catch _ { return false }
    true
  })
}

test "the quick reader refuses just the ids that have a fault, whatever character is where" {
  before = "{each("", "a", "a,")}{"b".repeat(each(0, 13, 14, 15, 31))}"
  after = each("", "z", "\"z")
  others = ['\u{2003}', '\u{2028}', '\u{3000}', '\u{feff}']
  for char in List.filled_by(256, code => Char(u8(code))) + others {
    id = "{before}{char}{after}"
    expect is_accepted(id) == List.filled(2, id_rules.fault_in(id) is none)
  }

  expect is_accepted("") == [false, false]
}
