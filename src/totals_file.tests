import unicode
import ./deductions { Account }
import ./input { WrittenTotal }
import ./plain_command { control_in_id }
import ./row_writer { RowWriter }
import ./totals { Totals }
import ./totals_report
import ./places

const names: List<Text> = ["gym"]
const header = "worker,gross,take_home,gym,gym_owed\n"

data Loaded { workers: List<Text>, so_far: Totals, new_workers: Size }

// Reads the totals of the workers who are paid, and then those of the others.
fn load(text: Str, paid: [Text], may_be_new: MayBeNew = MayBeNew {}) -> Loaded {
  roster = [Ids.of(paid)]
  index = IdIndex.of(roster) catch _ { panic("the ids differ") }
  ledger = source.read_text(
    text,
    1000,
    file => read(file, names, roster, index, may_be_new, needs_taxable_pay: false),
    whole => check(whole, names, may_be_new),
  )

  absent =
    ledger.absent_ids.flat_map(batch => List.filled_by(batch.count(), row => batch.text(row)))
  var amounts = ledger.paid.columns(0, places.first_rows(paid.size))
  if not absent.is_empty() {
    for at, more in ledger.absent.columns(0, places.first_rows(absent.size)) {
      amounts[at].extend(more)
    }
  }

  so_far = stored_totals.from_slots(amounts)
  Loaded { workers: paid + absent, so_far, new_workers: ledger.new_workers }
}

fn written(texts: [Text], year: Totals, has_taxable_pay: Bool = false) -> List<u8> {
  var out = RowWriter()
  totals_report.write_header(edit out, names, has_taxable_pay)
  totals_report.write(edit out, Ids.of(texts), year, has_taxable_pay)
  copy out.bytes()
}

fn mistake_in(text: Str, may_be_new: MayBeNew = MayBeNew {}) -> Text {
  _ = load(text, ["ann"], may_be_new) catch e { return e.message }
  "it was accepted"
}

test "rows follow the timesheet's order, and the other workers come after them" {
  text = "gym_owed,worker,gross,take_home,gym\n1,cy,2,3,4\n5,bo,6,7,8\n0.09,ann,10,11,12.5\n"
  Loaded { workers, so_far: year, .. } = load(text, ["ann", "bo"])
  expect year.accounts == [Account { paid: [12_50, 8_00, 4_00], owed: [9, 5_00, 1_00] }]
  expect written(workers, year)
    == "{header}ann,10.00,11.00,12.50,0.09\nbo,6.00,7.00,8.00,5.00\ncy,2.00,3.00,4.00,1.00\n".bytes
}

test "what's written reads back the same, unless an id has a control character" (
  middle: Text,
  amounts: [WrittenTotal; 5],
  has_taxable_pay: Bool,
) {
  texts: List<Text> = ["a{middle}z", "\"b\",c"]
  var year = stored_totals.from_slots(amounts.map(amount => List.filled(2, Total(amount.units))))
  if not has_taxable_pay { year = Totals { ..year, taxable_pay: [0, 0] } }
  text = written(texts, year, has_taxable_pay).into_text() else panic("the output is text")
  if middle.chars.any(char => unicode.category(char) is :control) {
    expect mistake_in(text) == "line 2: {control_in_id}"
  } else {
    expect load(text, []) == Loaded { workers: texts, so_far: year, new_workers: 0 }
  }
}

test "totals that are missing, repeated or negative are refused" {
  expect mistake_in("{header}bo,1,1,0,0\n")
    == `there's no row for "ann". If they're new, list them with --starters FILE, or else pass --new-workers`
  expect mistake_in("worker,gross,take_home,gym\nann,1,1,0\n") == `there's no "gym_owed" column`
  expect mistake_in("{header}ann,1,1,0,0\nann,1,1,0,0\n") == `line 3: "ann" is listed twice`
  expect mistake_in("{header}bo,1,1,0,0\nbo,1,1,0,0\n") == `line 3: "bo" is listed twice`

  cell = each("", "-0.01", "1000000000000000")
  expect mistake_in("{header}ann,1,1,{cell},0\n")
    == "line 2: gym: expected 0.00 to 999999999999999.99, but found \"{cell}\""
}

test "a deduction that has left the rules doesn't lose its totals" {
  expect mistake_in("worker,gross,take_home,gym,gym_owed,loan,loan_owed\nann,1,1,0,0,0,9\n")
    == `the column "loan" is unknown, and isn't a deduction in the rules`
}

test "a new worker starts at zero, if that's allowed" {
  loaded = load("{header}bo,4,3,2,1\n", ["ann", "bo"], MayBeNew { workers: :anyone })
  expect loaded == Loaded {
    workers: ["ann", "bo"],
    so_far: stored_totals.from_slots([[0, 4_00], [0, 0], [0, 3_00], [0, 2_00], [0, 1_00]]),
    new_workers: 1,
  }
}

test "a new deduction starts at zero, if that's allowed, but half of one is refused" {
  text = "worker,gross,take_home\nann,4,3\n"
  loaded = load(text, ["ann"], MayBeNew { deductions: true })
  expect loaded.so_far == stored_totals.from_slots([[4_00], [0], [3_00], [0], [0]])
  expect mistake_in(text, MayBeNew { workers: :anyone }) == `there's no "gym" column`
  expect mistake_in("worker,gross,take_home,gym_owed\n", MayBeNew { deductions: true })
    == `there's no "gym" column`
}
