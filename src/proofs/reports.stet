// Why a file's parts, and each part's batches, come to every worker's lines.
part of reports

spec fn batch_count(section: Section, workers: Workforce) -> Int {
  if section is :absent_totals { workers.ledger.absent_ids.size } else { workers.roster.ids.size }
}

spec fn end_of_part(section: Section, workers: Workforce, first: Int) -> Int {
  min(first + batches_in_a_part, batch_count(section, workers))
}

spec fn workers_in(workers: Workforce, batch: Int) -> [Worker] {
  require 0 <= batch < workers.roster.ids.size
  claim result.size == workers.roster.ids[batch].keys.size
  claim every row, worker in result { worker == workers.worker(workers.roster.entry(batch, row)) }

  workers.roster.entries_in(batch).map(entry => workers.worker(entry))
}

spec fn workers_at(workers: Workforce, batch: Int, rows: [Row]) -> [Worker] {
  require 0 <= batch < workers.roster.ids.size,
    every row in rows { row < workers.roster.ids[batch].keys.size }
  claim result.size == rows.size
    and every at, row in rows { result[at] == workers_in(workers, batch)[row] }

  rows.map(row => workers_in(workers, batch)[row])
}

spec fn lines_for_all(section: Section, firm: Rules, paid: [Worker]) -> [u8] {
  paid.flat_map(worker => lines_for(section, firm, worker))
}

spec fn kept_in(workers: Workforce, batch: Int) -> [Record] {
  workers.kept_of(workers.absent_in(batch))
}

spec fn batch_text(section: Section, workers: Workforce, batch: Int) -> [u8] {
  if not 0 <= batch < batch_count(section, workers) { return [] }
  if section is :absent_totals {
    return kept_in(workers, batch).flat_map(record => kept_line(workers, record))
  }

  lines_for_all(section, workers.firm, workers_in(workers, batch))
}

spec fn batches_text(section: Section, workers: Workforce, first: Int, end: Int) -> [u8] {
  decreases max(end - first, 0)

  if end <= first { return [] }
  batches_text(section, workers, first, end - 1) + batch_text(section, workers, end - 1)
}

spec fn stretch(section: Section, workers: Workforce, first: Int) -> [u8] {
  batches_text(section, workers, first, end_of_part(section, workers, first))
}

spec fn are_rows_from(owing: [List<Row>], workers: Workforce, first: Int) -> Bool {
  0 <= first
    and first + owing.size <= workers.roster.ids.size
    and every at, rows in owing { are_rows_of(rows, workers.roster.ids[first + at].keys.size) }
}

pub spec fn fits(part: Part, workers: Workforce) -> Bool {
  if part is :postponed(first, owing) { are_rows_from(owing, workers, first) } else { true }
}

spec fn owing_text(workers: Workforce, first: Int, owing: [List<Row>], count: Int) -> [u8] {
  if not (0 < count <= owing.size and are_rows_from(owing, workers, first)) { return [] }
  owing_text(workers, first, owing, count - 1) + lines_for_all(
    :postponed,
    workers.firm,
    workers_at(workers, first + count - 1, owing[count - 1]),
  )
}

// What `write` adds for a part that isn't a header.
pub spec fn text_of(part: Part, workers: Workforce) -> [u8] {
  opaque
  match part {
    :slips(first) => stretch(:slips, workers, first)
    :paid_totals(first) => stretch(:paid_totals, workers, first)
    :absent_totals(first) => stretch(:absent_totals, workers, first)
    :postponed(first, owing) => owing_text(workers, first, owing, owing.size)
    :slips_header | :totals_header | :postponed_header => []
  }
}

pub spec fn text_of_all(parts: [Part], workers: Workforce) -> [u8] {
  parts.flat_map(part => text_of(part, workers))
}

proof fn batches_join(section: Section, workers: Workforce, middle: Int, end: Int) {
  require 0 <= middle <= end
  claim batches_text(section, workers, 0, end)
    == batches_text(section, workers, 0, middle) + batches_text(section, workers, middle, end)

  if middle < end { batches_join(section, workers, middle, end - 1) }
}

proof fn paid_batches_are_whole(section: Section, workers: Workforce, count: Int) {
  require section is not :absent_totals, 0 <= count <= workers.roster.ids.size
  claim batches_text(section, workers, 0, count) == workers.roster.entries_before(count)
    .flat_map(entry => lines_for(section, workers.firm, workers.worker(entry)))

  if count > 0 {
    paid_batches_are_whole(section, workers, count - 1)
    flat_map_same(
      workers_in(workers, count - 1),
      worker => lines_for(section, workers.firm, worker),
      workers.roster.entries_in(count - 1),
      entry => lines_for(section, workers.firm, workers.worker(entry)),
    )
  }
}

proof fn absent_batches_are_whole(workers: Workforce, count: Int) {
  require 0 <= count <= workers.ledger.absent_ids.size

  claim batches_text(:absent_totals, workers, 0, count)
    == workers.kept_of(workers.absent_before(count)).flat_map(record => kept_line(workers, record))

  if count > 0 { absent_batches_are_whole(workers, count - 1) }
}

proof fn come_to_the_whole(parts: [Part], section: Section, workers: Workforce) {
  spec batches = batch_count(section, workers)

  require parts.size == batches.ceil_div(batches_in_a_part)
  require every at, part in parts {
    text_of(part, workers) == stretch(section, workers, at * batches_in_a_part)
  }

  claim text_of_all(parts, workers) == whole(section, workers)

  parts_join(parts, section, workers, parts.size)
  if section is :absent_totals {
    absent_batches_are_whole(workers, batches)
  } else {
    paid_batches_are_whole(section, workers, batches)
  }
}

proof fn parts_join(parts: [Part], section: Section, workers: Workforce, count: Int) {
  spec batches = batch_count(section, workers)

  require 0 <= count <= parts.size, parts.size == batches.ceil_div(batches_in_a_part)
  require every at, part in parts {
    text_of(part, workers) == stretch(section, workers, at * batches_in_a_part)
  }

  claim text_of_all(parts[..count], workers)
    == batches_text(section, workers, 0, min(count * batches_in_a_part, batches))

  if count > 0 {
    parts_join(parts, section, workers, count - 1)
    batches_join(
      section,
      workers,
      (count - 1) * batches_in_a_part,
      min(count * batches_in_a_part, batches),
    )
  }
}

// These are the batch's workers, and the slips are theirs.
spec fn are_paid(firm: Rules, batch: Batch, slips: Slips, paid: [Worker]) -> Bool {
  paid.size == batch.ids.keys.size == batch.sheet.hours.size == slips.take_home.size
    and batch.can_be_paid(firm)
    and slips.lines.size == firm.deductions.size
    and (every deducted in slips.lines {
      every amount in deducted.postponed { amount <= money.max_total + money.max_cents }
    })
    and every row, worker in paid {
      batch.has(row, worker) and clerk.agrees_with(slips, row, firm, worker)
    }
}

proof fn all_agree(firm: Rules, batch: Batch, slips: Slips, paid: [Worker]) {
  require batch.can_be_paid(firm), payday.are_slips_of(slips, firm, batch.sheet, batch.so_far)
  require every deducted in slips.lines {
    every amount in deducted.postponed { amount <= money.max_total + money.max_cents }
  }

  require paid.size == batch.ids.keys.size == batch.sheet.hours.size,
    every row, worker in paid { batch.has(row, worker) }
  claim are_paid(firm, batch, slips, paid)

  prove every row, worker in paid { clerk.agrees_with(slips, row, firm, worker) } by {
    clerk.agrees(firm, batch, slips, row, worker)
  }
}

proof fn are_the_slips(workers: Ids, amounts: [Column], firm: Rules, paid: [Worker], count: Int) {
  require 0 <= count <= paid.size, paid.size == workers.keys.size
  require every row, worker in paid {
    workers.cell(row) == worker.entry.id
      and row_writer.amounts_in(amounts, row)
        == clerk.slip_of(firm, worker).amounts(worker.has_taxable_pay)
  }

  claim row_writer.lines(workers, amounts, count) == lines_for_all(:slips, firm, paid[..count])

  if count > 0 { are_the_slips(workers, amounts, firm, paid, count - 1) }
}

proof fn are_the_totals(
  firm: Rules,
  batch: Batch,
  slips: Slips,
  after: totals.Totals,
  paid: [Worker],
  has_taxable_pay: Bool,
) {
  require are_paid(firm, batch, slips, paid), payday.has_moved(after, batch.so_far, slips)
  require every worker in paid { worker.has_taxable_pay == has_taxable_pay }
  claim range_list(0, after.gross.size)
      .flat_map(row => line(batch.ids.cell(row), after.year(row).amounts(has_taxable_pay)))
    == lines_for_all(:paid_totals, firm, paid)

  prove every row, worker in paid {
    line(batch.ids.cell(row), after.year(row).amounts(has_taxable_pay))
      == lines_for(:paid_totals, firm, worker)
  } by {
    clerk.totals_agree(firm, batch, slips, after, row, worker)
    unfold lines_for(:paid_totals, firm, worker)
  }

  prove every count in 0..=paid.size {
    range_list(0, count)
        .flat_map(row => line(batch.ids.cell(row), after.year(row).amounts(has_taxable_pay)))
      == lines_for_all(:paid_totals, firm, paid[..count])
  }
}

proof fn are_kept(workers: Workforce, number: Int, batch: KeptBatch) {
  spec records = kept_in(workers, number)

  require 0 <= number < workers.ledger.absent_ids.size
  require batch.totals.gross.size == batch.ids.keys.size == records.size
  require every row, record in records {
    batch.ids.cell(row) == record.id and batch.totals.year(row) == workers.this_year(record.totals)
  }

  claim range_list(0, batch.totals.gross.size).flat_map(
    row => line(batch.ids.cell(row), batch.totals.year(row).amounts(workers.ledger.has_taxable_pay))
  ) == batch_text(:absent_totals, workers, number)

  prove every count in 0..=records.size {
    range_list(0, count).flat_map(
      row => line(
        batch.ids.cell(row),
        batch.totals.year(row).amounts(workers.ledger.has_taxable_pay),
      )
    ) == records[..count].flat_map(record => kept_line(workers, record))
  }
}

spec fn are_names(names: [Cell], firm: Rules) -> Bool {
  names.size == firm.deductions.size
    and every at, name in names { name.bytes == as_cell(firm.deductions[at].name) + [','] }
}

// These rows of the batch are in order, and the others have nothing to list.
spec fn has_all_who_owe_in(rows: [Row], workers: Workforce, batch: Int) -> Bool {
  opaque
  0 <= batch < workers.roster.ids.size
    and are_rows_of(rows, workers.roster.ids[batch].keys.size)
    and every row, worker in workers_in(workers, batch) {
      (any listed in rows { listed == row }) or lines_for(:postponed, workers.firm, worker) == []
    }
}

// They're those of the batches from `first` on.
pub spec fn are_tallies(counted: [Tally], workers: Workforce, first: Int) -> Bool {
  every at, found in counted { has_all_who_owe_in(found.owing, workers, first + at) }
}

proof fn lists_all_who_owe(found: Tally, slips: Slips, workers: Workforce, batch: Int) {
  require 0 <= batch < workers.roster.ids.size

  spec paid = workers_in(workers, batch)

  require every row, worker in paid { clerk.agrees_with(slips, row, workers.firm, worker) }
  require are_rows_of(found.owing, paid.size)
  require every row in 0..paid.size {
    tally.owes(slips, row) == any listed in found.owing { listed == row }
  }

  claim has_all_who_owe_in(found.owing, workers, batch)

  prove every row, worker in paid {
    tally.owes(slips, row) or lines_for(:postponed, workers.firm, worker) == []
  } by {
    unfold lines_for(:postponed, workers.firm, worker)
    prove every at in 0..workers.firm.deductions.size {
      clerk.postponed(workers.firm, worker, at) == slips.lines[at].postponed[row] == 0
    }

    prove every count in 0..=workers.firm.deductions.size {
      range_list(0, count).flat_map(at => postponed_line(workers.firm, worker, at)) == []
    }
  }

  unfold has_all_who_owe_in(found.owing, workers, batch)
}

// The first `count` of the rows are all that are before the row `end`.
proof fn skips_only_blanks(rows: [Row], workers: Workforce, batch: Int, count: Int, end: Int) {
  require 0 <= batch < workers.roster.ids.size

  spec paid = workers_in(workers, batch)

  require are_rows_of(rows, paid.size), 0 <= count <= rows.size, 0 <= end <= paid.size
  require every row, worker in paid {
    (any listed in rows { listed == row }) or lines_for(:postponed, workers.firm, worker) == []
  }

  require every at, row in rows { (at < count) == (row < end) }

  claim lines_for_all(:postponed, workers.firm, workers_at(workers, batch, rows)[..count])
    == lines_for_all(:postponed, workers.firm, paid[..end])

  decreases end

  if end > 0 {
    if count > 0 and rows[count - 1] == end - 1 {
      skips_only_blanks(rows, workers, batch, count - 1, end - 1)
    } else {
      skips_only_blanks(rows, workers, batch, count, end - 1)
    }
  }
}

spec fn is_part_from(part: Part, counted: [Tally], first: Int) -> Bool {
  part is :postponed(start, owing)
    and start == first
    and owing.size == min(counted.size - first, batches_in_a_part)
    and every at, rows in owing { rows == counted[first + at].owing }
}

proof fn has_all_who_owe(part: Part, counted: [Tally], workers: Workforce, first: Int) {
  require counted.size == workers.roster.ids.size,
    are_tallies(counted, workers, 0),
    is_part_from(part, counted, first)
  claim fits(part, workers) and text_of(part, workers) == stretch(:postponed, workers, first)

  if part is :postponed(_, owing) {
    prove every at, rows in owing {
      are_rows_of(rows, workers.roster.ids[first + at].keys.size)
        and lines_for_all(:postponed, workers.firm, workers_at(workers, first + at, rows))
          == batch_text(:postponed, workers, first + at)
    } by {
      paid = workers_in(workers, first + at)
      skips_only_blanks(rows, workers, first + at, rows.size, paid.size)
    }

    prove every count in 0..=owing.size {
      owing_text(workers, first, owing, count)
        == batches_text(:postponed, workers, first, first + count)
    }
  }
}
