// What a batch's slips come to, and the summary of a payday that's made from those.
import ./input { Money }
import ./money { Cents, max_cents }
import ./payday { Slips }
import ./places { Row, are_rows_of, batch_size }

// `owing` has the rows that have something postponed.
pub type Tally {
  workers: Int,
  gross: Int,
  taxable_pay: Int,
  withheld: Int,
  take_home: Int,
  deducted: Int,
  postponed: Int,
  pub readonly owing: List<Row>,
}
  claim @gross == @take_home + @deducted

pub spec fn owes(slips: Slips, row: Int) -> Bool {
  any line in slips.lines { (line.postponed.get(row) else 0) > 0 }
}

pub spec fn add_up(slips: Slips) -> Bool {
  every row, gross in slips.earnings.gross {
    gross == slips.take_home[row] + payday.deducted(slips.lines, row)
  }
}

pub fn Tally.of(slips: Slips) -> Tally {
  spec rows = slips.take_home.size
  proved require rows <= batch_size and slips.lines.size > 0 and add_up(slips)
  claim never panics
  claim are_rows_of(result.owing, rows)
  claim every row in 0..rows {
    owes(slips, row) == any listed in result.owing { listed == row }
  }

  claim result.workers == rows
    and result.gross == slips.earnings.gross.sum()
    and result.taxable_pay == slips.taxable_pay.sum()
    and result.withheld == slips.lines[0].taken.sum()
    and result.take_home == slips.take_home.sum()

  var counts: List<Size> = List.filled(slips.take_home.size, 0), deducted = 0
  proof sums_agree(slips, slips.lines.size, rows)
  for done, line in slips.lines {
    invariant counts.size == rows and every row, count in counts {
      count <= done and (count > 0) == any at in 0..done { slips.lines[at].postponed[row] > 0 }
    }

    invariant deducted == taken_by(slips, done, rows)

    proof sums_agree(slips, done + 1, rows)
    count_postponed(line.postponed, edit counts)
    deducted += sum(line.taken)
  }

  var owing = List<Row>(), postponed = 0
  owing.reserve(counts.size)
  for row, count in counts {
    invariant are_rows_of(owing, row) and 0 <= postponed <= row * slips.lines.size

    if count > 0 { owing.push(u16(row)) }
    postponed += count
  }

  (gross, take_home) = (sum(slips.earnings.gross), sum(slips.take_home))
  (taxable_pay, withheld) = (sum(slips.taxable_pay), sum(slips.lines[0].taken))
  Tally {
    workers: counts.size,
    gross,
    taxable_pay,
    withheld,
    take_home,
    deducted,
    postponed,
    owing,
  }
}

// All that the first few lines take from the first few rows.
spec fn taken_by(slips: Slips, lines: Int, rows: Int) -> Int {
  if not (0 < lines <= slips.lines.size and 0 <= rows <= slips.take_home.size) { return 0 }
  taken_by(slips, lines - 1, rows) + slips.lines[lines - 1].taken[..rows].sum()
}

proof fn sums_agree(slips: Slips, lines: Int, rows: Int) {
  require add_up(slips), 0 <= lines <= slips.lines.size, 0 <= rows <= slips.take_home.size

  spec spare = slips.earnings.gross[..rows].sum() - slips.take_home[..rows].sum()
  claim 0 <= taken_by(slips, lines, rows) <= spare <= rows * max_cents
  claim if lines == slips.lines.size { taken_by(slips, lines, rows) == spare }

  if rows > 0 {
    sums_agree(slips, lines, rows - 1)
    prove every count in 0..=slips.lines.size {
      taken_by(slips, count, rows)
        == taken_by(slips, count, rows - 1) + payday.deducted(slips.lines[..count], rows - 1)
    }
  }
}

simd fn sum(amounts: [Cents]) -> Int {
  require amounts.size <= batch_size
  claim never panics
  claim result == amounts.sum()

  var total = 0
  for amount in amounts { total += amount }
  total
}

// Adds one to each row's count if it has something postponed.
simd fn count_postponed(postponed: [money.Total], edit counts: [Size]) {
  require counts.size == postponed.size
  proved require every count in counts { count < Size.largest() }
  claim never panics
  claim every row, count in counts { count == (old counts)[row] + Int(postponed[row] > 0) }

  for row, amount in postponed { counts[row] += Int(amount > 0) }
}

fn for_people(cents: Int) -> Text { Money.units(cents).text().with_commas() }

pub fn summary(tallies: [Tally], has_taxable_pay: Bool) -> Text {
  gross = for_people(tallies.sum(batch => batch.gross))
  take_home = for_people(tallies.sum(batch => batch.take_home))
  deducted = for_people(tallies.sum(batch => batch.deducted))
  postponed = tallies.sum(batch => batch.postponed).with_noun("deduction", "deductions")
  workers = tallies.sum(batch => batch.workers).with_noun("worker", "workers")
  var text = "Paid {workers}: {gross} gross = {take_home} take-home + {deducted} deducted\n"
  if has_taxable_pay {
    withheld = for_people(tallies.sum(batch => batch.withheld))
    taxable_pay = for_people(tallies.sum(batch => batch.taxable_pay))
    text.add("Withheld {withheld} on {taxable_pay} taxable pay\n")
  }

  "{text}Postponed {postponed}"
}
