// The plain version of the whole command: it reads a row at a time with the CSV library, and pays a
// worker at a time with plain.tests. Of the program's code it calls only the reader of the rules.
import csv
import unicode
import ./charges { Choice }
import ./plain
import ./rules { Rules }

pub data Flags { new_year: Bool, new_workers: Bool, new_deductions: Bool, drop_idle: Bool = false }
  where new_year or not drop_idle

pub data Paid { slips: Text, totals: Text, postponed: Text, summary: Text }
pub data Refusal { message: Text }

type Hundredths = Decimal(2)
type TenThousandths = Decimal(4)

data Worker { hours: Int, rate: Int, choices: List<Choice> }
type Table { file: Text, reader: csv.Reader }

pub const cut_off = "it may have been cut off, as its last line doesn't end in LF or CRLF. If the file is whole, end the last line"
pub const control_in_id = "the id has a line break or another control character"

fn refusal(file: Str, message: Str) -> Refusal { Refusal { message: "{file}: {message}" } }

fn Table.open(file: Str, text: Str, known: [Text]) -> Table {
  if text.bytes.last() is some(last) and last != '\n' { fail refusal(file, cut_off) }
  reader = csv.named_reader(text, ',') catch e { fail refusal(file, "{e}") }
  if reader.names.first_where(name => name != "worker" and not known.has(name)) is some(name) {
    if known.is_empty() {
      fail refusal(file, "expected just the column \"worker\", but found \"{name}\"")
    }

    fail refusal(file, "the column \"{name}\" is unknown, and isn't a deduction in the rules")
  }

  opened = Table { file, reader }
  opened.need("worker")
  opened
}

fn Table.need(self, name: Str) {
  if not @reader.names.has(name) { fail refusal(@file, "there's no \"{name}\" column") }
}

fn Table.next(edit self) -> Bool {
  @reader.next() catch e { fail refusal(@file, "{e}") }
}

fn Table.cell(self, name: Str) -> Str { @reader.get(name) else "" }

fn Table.unexpected(self, name: Str, wanted: Str) -> Refusal {
  refusal(@file, "line {@reader.line}: {name}: expected {wanted}, but found \"{@cell(name)}\"")
}

fn Table.new_id<T>(self, seen: Map<Text, T>) -> Text {
  id = @cell("worker")
  chars = id.char_list()
  if chars.is_empty() or chars[0].is_space() or chars[chars.size - 1].is_space() {
    fail @unexpected("worker", "an id with no space around it")
  }

  if "=+-@".chars.any(sign => sign == chars[0]) {
    fail refusal(
      @file,
      "line {@reader.line}: a spreadsheet would take the id \"{id}\" for a formula",
    )
  }

  if chars.any(char => unicode.category(char) is :control) {
    fail refusal(@file, "line {@reader.line}: {control_in_id}")
  }

  if seen.has(id) {
    fail refusal(@file, "line {@reader.line}: \"{id}\" is listed twice")
  }

  id
}

fn Table.amount(self, name: Str, most: Int, wanted: Str) -> Int {
  without_exponent = @cell(name).lower_ascii().cut('e').0.size
  places = (@cell(name)[..without_exponent].cut('.').1 else "").size
  if places <= 2 and Hundredths.read(@cell(name)) is some(amount) and 0 <= amount.units <= most {
    return amount.units
  }

  fail @unexpected(name, wanted)
}

fn Table.choice(self, name: Str) -> Choice {
  wanted = "0.00 to 37200000.00, 0% to 100%, or nothing"
  if @cell(name) == "" { return :standard }
  number =
    @cell(name).strip_suffix("%") else return :fixed(u32(@amount(name, 37_200_000_00, wanted)))
  if TenThousandths.read(number) is some(percent) and 0 <= percent <= 100 {
    return :share(u32(percent.units))
  }

  fail @unexpected(name, wanted)
}

fn read_timesheet(text: Str, names: [Text]) -> Map<Text, Worker> {
  var file = Table.open("timesheet.csv", text, names + ["hours", "rate"])
  for name in ["hours", "rate"] { file.need(name) }
  var workers = Map<Text, Worker>()
  while file.next() {
    id = file.new_id(workers)
    workers[id] = Worker {
      hours: file.amount("hours", 744_00, "0.00 to 744.00"),
      rate: file.amount("rate", 9_999_99, "0.00 to 9999.99"),
      choices: names.map(name => file.choice(name)),
    }
  }

  workers
}

// Each worker's amounts are in the order of `columns`. Also says whether the file has taxable pay.
fn read_totals(text: Str, columns: [Text], flags: Flags) -> (Map<Text, List<Int>>, Bool) {
  var file = Table.open("totals.csv", text, columns)
  for name in ["gross", "take_home"] { file.need(name) }
  has_taxable_pay = file.reader.names.has("taxable_pay")
  for at in 3..columns.size by 2 {
    pair = columns[at..at + 2]
    if flags.new_deductions and not pair.any(name => file.reader.names.has(name)) { continue }
    for name in pair { file.need(name) }
  }

  var year = Map<Text, List<Int>>()
  while file.next() {
    id = file.new_id(year)
    year[id] = columns.map(column => {
      name: Text = if column == "taxable_pay" and not has_taxable_pay { "gross" } else { column }
      if not file.reader.names.has(name) { return 0 }
      file.amount(name, 999_999_999_999_999_99, "0.00 to 999999999999999.99")
    })
  }

  (year, has_taxable_pay)
}

fn read_starters(text: Str) -> List<Text> {
  var file = Table.open("starters.csv", text, []), listed = Map<Text, Bool>()
  while file.next() { listed[file.new_id(listed)] = true }
  listed.keys()
}

fn no_row(id: Str, advice: Str) -> Refusal {
  refusal("totals.csv", "there's no row for \"{id}\". If they're new, {advice}")
}

fn line(texts: [Text], amounts: [Int] = []) -> Text {
  cells = texts.map(text => {
    needs_quotes = text.bytes.any(byte => byte is ',' | '"' | '\r' | '\n')
    if needs_quotes { "\"{text.replace("\"", "\"\"")}\"" } else { text }
  })

  "{(cells + amounts.map(amount => Hundredths.units(amount).text())).join(",")}\n"
}

// Leaves out the cell `at`, unless it's wanted.
fn shown<T: Copy>(cells: [T], at: Int, is_wanted: Bool) -> List<T> {
  if is_wanted { cells.list() } else { cells[..at] + cells[at + 1..] }
}

fn for_people(cents: Int) -> Text { Hundredths.units(cents).text().with_commas() }

pub fn run(firm: Rules, timesheet: Str, totals: Str, starters: Text?, flags: Flags) -> Paid {
  names = firm.deductions.map(deduction => deduction.name)
  var columns: List<Text> = ["gross", "taxable_pay", "take_home"]
  for name in names { columns.append([name, "{name}_owed"]) }
  workers = read_timesheet(timesheet, names)
  listed = if starters is some(text) { some(read_starters(text)) } else { none }
  (listed_totals, has_column) = read_totals(totals, columns, flags)
  shows_taxable_pay =
    has_column or firm.deductions.any(deduction => deduction.taxation is not :after_tax)
  var year = listed_totals
  new_workers = workers.keys().filter(id => not year.has(id))
  if listed is some(ids) {
    if ids.first_where(id => year.has(id)) is some(id) {
      fail refusal(
        "totals.csv",
        "\"{id}\" already has totals, so take them off the list of starters in starters.csv",
      )
    }

    if new_workers.first_where(id => not ids.has(id)) is some(id) {
      fail no_row(id, "add them to the list of starters in starters.csv")
    }
  } else if not flags.new_workers and new_workers.first() is some(id) {
    fail no_row(id, "list them with --starters FILE, or else pass --new-workers")
  }

  var dropped = Set<Text>()
  for id, amounts in year {
    is_idle = amounts[0] == 0 and not workers.has(id)
    owes = any at in 3..columns.size { columns[at].ends_with("_owed") and amounts[at] > 0 }
    if flags.drop_idle and is_idle and not owes { dropped.add(id) }
  }

  if flags.new_year {
    for _, edit amounts in year {
      for at in 0..amounts.size {
        if at < 3 or at % 2 == 1 { amounts[at] = 0 }
      }
    }
  }

  leading: List<Text> = [
    "worker", "hours", "rate", "base_pay", "overtime_premium", "gross", "taxable_pay",
  ]
  var paid = Paid {
    slips: line(shown(leading, 6, shows_taxable_pay) + names + ["take_home"]),
    totals: line([Text("worker")] + shown(columns, 1, shows_taxable_pay)),
    postponed: "worker,deduction,due,taken,postponed\n",
    summary: "",
  }

  var gross = 0, taxable_pay = 0, withheld = 0, take_home = 0, postponed = 0
  for id, worker in workers {
    edit amounts = year.get_or_insert(id, List.filled(columns.size, 0))
    entries = List.filled_by(names.size, at => plain.Entry {
      deduction: firm.deductions[at],
      choice: worker.choices[at],
      paid: amounts[3 + 2 * at],
      owed: amounts[4 + 2 * at],
    })

    slip = plain.slip(worker.hours, worker.rate, firm.overtime, firm.protected_pay, entries)
    var cells: List<Int> = [
      worker.hours,
      worker.rate,
      slip.base_pay,
      slip.gross - slip.base_pay,
      slip.gross,
      slip.taxable_pay,
    ]
    for at, name in names {
      plain.SlipLine { taken, postponed: owed } = slip.lines.get(name) else panic("it has a line")
      cells.push(taken)
      if name == "withholding" { withheld += taken }
      amounts[3 + 2 * at] += taken
      amounts[4 + 2 * at] = owed
      if owed > 0 {
        paid.postponed.add(line([id, name], [taken + owed, taken, owed]))
        postponed += 1
      }
    }

    amounts[0] += slip.gross
    amounts[1] += slip.taxable_pay
    amounts[2] += slip.take_home
    gross += slip.gross
    taxable_pay += slip.taxable_pay
    take_home += slip.take_home
    paid.slips.add(line([id], shown(cells, 5, shows_taxable_pay) + [slip.take_home]))
    paid.totals.add(line([id], shown(amounts, 1, shows_taxable_pay)))
  }

  for id, amounts in year {
    if not workers.has(id) and not dropped.has(id) {
      paid.totals.add(line([id], shown(amounts, 1, shows_taxable_pay)))
    }
  }

  paid.summary = "Paid {workers.size.with_noun("worker", "workers")}: {for_people(gross)} gross = "
    + "{for_people(take_home)} take-home + {for_people(gross - take_home)} deducted\n"
  if shows_taxable_pay {
    paid.summary.add("Withheld {for_people(withheld)} on {for_people(taxable_pay)} taxable pay\n")
  }

  paid.summary.add("Postponed {postponed.with_noun("deduction", "deductions")}\n")
  if new_workers.size > 0 {
    paid.summary.add("Started {new_workers.size.with_noun("new worker", "new workers")} at zero\n")
  }

  if flags.drop_idle {
    paid.summary.add("Dropped {dropped.size.with_noun("idle worker", "idle workers")}\n")
  }

  paid
}
