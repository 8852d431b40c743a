import csv
import sim
import ./input { Money }

test "the CSV library reads back any text and amount" (name: Text, id: Text, amount: Total) {
  var out = RowWriter()
  out.add_header(["worker", name])
  out.add_cell(Cell(id))
  out.add_amount(amount)
  out.end_row()
  text = out.bytes().utf8() else panic("the output is text")
  expect csv.rows(text, ',') == [["worker", name], [id, Money.units(amount).text()]]
}

test "only a cell that needs quotes gets them" {
  var out = RowWriter()
  out.add_header(["a b", "c,d", "e\"f", "g\nh", "i\rj"])
  expect out.bytes() == "a b,\"c,d\",\"e\"\"f\",\"g\nh\",\"i\rj\"\n".bytes
}

test "amounts are written in full on both sides of every change in length" {
  var amounts: List<Total> = [(1 << 32) - 1, 1 << 32, Int.max_value()]
  for digits in 0..=18 { amounts.append([10.pow(digits) - 1, 10.pow(digits)]) }
  for amount in amounts {
    var out = RowWriter()
    out.add_rows(Ids.of(["a", "b,a long id"]), [:totals([amount, 7]), :totals([0, amount])])
    written = Money.units(amount).text()
    expect out.bytes() == "a,{written},0.00\n\"b,a long id\",0.07,{written}\n".bytes
  }
}

test "whole columns are written as their amounts are one at a time" (rows: u8, width: u8) {
  workers = Ids.of(List.filled_by(rows, row => "{"w".repeat(row % 9)}{row}"))
  amounts = List.filled_by(1 + width % 6, _ => {
    most = min(10.pow(Sim.below(11)), money.max_cents)
    List.filled_by(rows, _ => Cents(u32(Sim.below(most) / 10.pow(Sim.below(4)))))
  })

  columns = amounts.map(column => Column.cents(column))
  var quick = RowWriter(), slow = RowWriter()
  quick.add_rows(workers, columns)
  slow.add_rows_slowly(workers, columns)
  expect quick.bytes() == slow.bytes()
}
