// Generates timesheets and totals for the example's rules, in all the ways that they may be
// written.
import sim
import unicode

const deductions = ["withholding", "social", "pension", "gym"]

pub data Files { timesheet: Text, totals: Text, starters: Text? = none }

fn one_in(n: Int) -> Bool { Sim.below(n) == 0 }

fn shuffled(items: [Text]) -> List<Text> {
  var mixed = items.list()
  for at in 1..mixed.size { mixed.swap(at, Sim.below(at + 1)) }
  mixed
}

// Ids on both sides of eight bytes, and if they're `unusual`, some that need quotes or aren't
// ASCII.
fn any_id(number: Int, unusual: Bool) -> Text {
  if unusual and one_in(3) {
    odd = sim.one_of([",", "\"", " ", "é", "\u{a0}", "\u{feff}", ".00"])
    return sim.one_of(["{number}{odd}z", "\u{feff}{number}", "{number}{odd}a rather long name"])
  }

  "{"W".repeat(Sim.below(10))}{number}"
}

// A number with up to `most_digits` before the point.
fn any_amount(most_digits: Int, unusual: Bool) -> Text {
  whole = Sim.below(10.pow(Sim.below(most_digits + 1)))
  cents = Sim.below(100).zero_pad(2)
  if not (unusual and one_in(4)) { return "{whole}.{cents}" }
  sim.one_of([
    "{whole}",
    "{whole}.",
    "{whole}.{Sim.below(10)}",
    ".{cents}",
    "+{whole}.{cents}",
    "00{whole}.{cents}",
    "{whole}.{cents}e0",
    "{whole}{cents}e-2",
    "-0.00",
  ])
}

fn any_cell(column: Str, unusual: Bool) -> Text {
  match column {
    "hours" => if one_in(20) { "744.00" } else { any_amount(2, unusual) }
    "rate" => if one_in(20) { "9999.99" } else { any_amount(3, unusual) }
    else => match Sim.below(12) {
      0 => sim.one_of(["100%", "0%", "0.0001%", "12.3456%", "1.250000%", "37200000.00"])
      1 | 2 => "{any_amount(1, unusual)}%"
      3 | 4 => any_amount(7, unusual)
      else => ""
    }
  }
}

fn any_total(column: Str, most_digits: Int, unusual: Bool, with_idle: Bool) -> Text {
  if with_idle and (column == "gross" or column.ends_with("_owed")) and one_in(2) {
    return if unusual { sim.one_of(["0", "-0.00", "0e2", "0.01"]) } else { "0.00" }
  }

  if column.ends_with("_owed") and not one_in(4) {
    "0.00"
  } else {
    any_amount(most_digits, unusual)
  }
}

const wrong_cells = [
  "",
  " ",
  "-1.00",
  "1.005",
  "1.000",
  ".500",
  "1.250e1",
  "1,00",
  "1.0x",
  "x.00",
  "1:.00",
  "1/.00",
  "1..00",
  " 1.00",
  "%",
  "101%",
  "744.01",
  "10000.00",
  "37200000.01",
  "1000000000000000.00",
  "1\r",
  "worker",
  "1.00\n",
  "1\u{a0}",
  "=1+1",
  "\"@a,b\"",
  "\"a\nz\"",
  "\"a\r\nrather long name\"",
  "\"a\rz\"",
  "a\u{0}z",
]

fn quoted(cell: Str, always: Bool) -> Text {
  needs_quotes = always or cell.bytes.any(byte => byte is ',' | '"' | '\r' | '\n')
  if needs_quotes { "\"{cell.replace("\"", "\"\"")}\"" } else { cell }
}

fn any_file(
  columns: [Text],
  ids: [Text],
  unusual: Bool,
  mistakes: Int,
  cell: fn(Str) -> Text,
) -> Text {
  header = shuffled(columns + ["worker"])
  var rows: List<List<Text>> = [header]
  for id in ids {
    rows.push(header.map(column => if column == "worker" { id } else { cell(column) }))
  }

  quotes_all = unusual and one_in(4)
  for edit row in rows {
    for edit text in row { text = quoted(text, quotes_all) }
  }

  for _ in 0..mistakes {
    (row, column) = (Sim.below(rows.size), Sim.below(header.size))
    match Sim.below(4) {
      0 => rows.insert(row + 1, rows[Sim.below(rows.size)])
      1 => rows[row][column] = sim.one_of(["\"", "a\"b", "\"a\"b"])
      else => rows[row][column] = sim.one_of(wrong_cells)
    }
  }

  ending = sim.one_of(["\n", "\n", "\r\n"])
  var text: Text = if unusual { sim.one_of(["", "\u{feff}", "\n", "\u{feff}\r\n"]) } else { "" }
  for at, row in rows {
    text.add(row.join(","))
    if at + 1 < rows.size or mistakes == 0 or not one_in(8) { text.add(ending) }
    if unusual and one_in(20) { text.add(ending) }
  }

  text
}

// Each file gets up to `most_mistakes` changes, of which most are mistakes.
pub fn any_files(
  workers: Int,
  most_mistakes: Int,
  with_new: Bool,
  with_list: Bool = false,
  with_idle: Bool = false,
) -> Files {
  (odd_ids, odd_numbers, odd_layout) = (one_in(3), one_in(3), one_in(3))
  ids = List.filled_by(workers + Sim.below(workers / 2 + 3), number => any_id(number, odd_ids))
  var sheet_columns: List<Text> = ["hours", "rate"]
  var totals_columns: List<Text> = ["gross", "take_home"]
  if one_in(3) { totals_columns.push("taxable_pay") }
  for name in deductions {
    if one_in(2) { sheet_columns.push(name) }
    if not (with_new and one_in(4)) { totals_columns.append([name, "{name}_owed"]) }
  }

  listed = shuffled(ids).filter(_ => not (with_new and one_in(5)))
  digits = sim.one_of([3, 4, 6, 9, 15])
  starters = any_starters(ids, listed, Sim.below(most_mistakes + 1))
  Files {
    timesheet: any_file(
      sheet_columns,
      ids[..workers],
      odd_layout,
      Sim.below(most_mistakes + 1),
      column => any_cell(column, odd_numbers),
    ),
    totals: any_file(
      totals_columns,
      listed,
      odd_layout,
      Sim.below(most_mistakes + 1),
      column => any_total(column, digits, odd_numbers, with_idle),
    ),
    starters: if with_list {
      any_file([], starters, odd_layout, Sim.below(most_mistakes + 1), _ => "")
    } else {
      none
    },
  }
}

// The ids that have no totals, paid or not. Each mistake leaves one out, or adds one that has some.
fn any_starters(ids: [Text], with_totals: [Text], mistakes: Int) -> List<Text> {
  wrong = shuffled(ids)
  shuffled(ids).filter(id => with_totals.has(id) == wrong.first_items(mistakes).has(id))
}

// The fields of a deduction that say how it's taxed.
pub fn any_taxation() -> Text {
  if one_in(2) { return "\"before_tax\": {one_in(2)}" }
  "\"before_tax\": true, \"before_tax_limit\": {Sim.below(10.pow(Sim.below(16)))}"
}

// Names that a reader can tell apart, on both sides of eight bytes.
pub const names = ["cy", "Cy", "cy2", "cy²", "c y", "zoe", "zoé", "Zoé de la Cruz, Jr", "한국"]

fn any_char_with(property: Str) -> Char {
  ranges = unicode.property_ranges(property) else panic("Unicode has that property")
  at = 2 * Sim.below(ranges.size / 2)
  Char(u32(ranges[at] + Sim.below(ranges[at + 1] - ranges[at] + 1)))
}

fn any_unseen_char() -> Char {
  if one_in(8) { return '\u{fffc}' }
  any_char_with(sim.one_of(["Default_Ignorable_Code_Point", "Cf"]))
}

fn any_space() -> Char {
  if one_in(4) { return '\u{2800}' }
  char = any_char_with("White_Space")
  if unicode.category(char) is :control { '\u{a0}' } else { char }
}

// Text that a reader would take for this name.
pub fn any_spelling(name: Str) -> Text {
  var chars = if one_in(2) { name.char_list() } else { unicode.nfd(name).char_list() }
  for edit char in chars {
    if char == ' ' and one_in(2) { char = any_space() }
  }

  for _ in 0..Sim.below(3) { chars.insert(Sim.below(chars.size + 1), any_unseen_char()) }
  if one_in(8) { chars.append([' ', any_unseen_char()]) }
  if one_in(8) { chars.insert(sim.one_of([0, chars.size]), '\u{2800}') }
  var spelled = ""
  for char in chars { spelled.push_char(char) }
  spelled
}

// Everyone has the same numbers.
pub fn files_for(paid: [Text], listed: [Text], starters: List<Text>? = none) -> Files {
  Files {
    timesheet: "worker,hours,rate\n" + paid.map(id => "{quoted(id, false)},62,30\n").join(""),
    totals: "worker,gross,take_home\n" + listed.map(id => "{quoted(id, false)},9,9\n").join(""),
    starters: starters.map(ids => "worker\n" + ids.map(id => "{quoted(id, false)}\n").join("")),
  }
}
