// Why the rows that are picked from a batch of the absent are just those that are kept.
part of workforce

proof fn are_the_kept(
  workers: Workforce,
  absent: [Record],
  last_year: Totals,
  all: [Row],
  count: Int,
) {
  require workers.drops_idle,
    0 <= count <= absent.size,
    absent.size == all.size == last_year.gross.size
  require every row, record in absent { all[row] == row and last_year.year(row) == record.totals }

  spec rows = all[..count].filter(row => not last_year.has_no_pay_or_debt(row))
  spec kept = workers.kept_of(absent[..count])
  claim are_rows_of(rows, count) and rows.size == kept.size
  claim every at, row in rows { absent[row] == kept[at] }

  if count > 0 {
    are_the_kept(workers, absent, last_year, all, count - 1)
    drops_those_with_nothing(workers, absent[count - 1], last_year, count - 1)
  }
}

proof fn drops_those_with_nothing(
  workers: Workforce,
  record: Record,
  last_year: Totals,
  row: Size,
) {
  require workers.drops_idle, row < last_year.gross.size, last_year.year(row) == record.totals
  claim workers.drops(record) == last_year.has_no_pay_or_debt(row)
}
