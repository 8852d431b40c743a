import csv
import ./input { Money }

test "the CSV library reads back any text and amount" (name: Text, id: Text, amount: Total) {
  var out = RowWriter()
  out.add_header(["worker", name])
  out.add_cell(Cell(id))
  out.add_amount(amount)
  out.end_row()
  text = out.bytes().utf8() else panic("the output is text")
  expect csv.rows(text, ',') == [["worker", name], [id, Money.units(amount).text()]]
}

test "only a cell that needs quotes gets them" {
  var out = RowWriter()
  out.add_header(["a b", "c,d", "e\"f", "g\nh", "i\rj"])
  expect out.bytes() == "a b,\"c,d\",\"e\"\"f\",\"g\nh\",\"i\rj\"\n".bytes
}

test "amounts are written in full on both sides of every change in length" {
  var amounts: List<Total> = [(1 << 32) - 1, 1 << 32, Int.max_value()]
  for digits in 0..=18 { amounts.append([10.pow(digits) - 1, 10.pow(digits)]) }
  for amount in amounts {
    var out = RowWriter()
    out.add_rows(Ids.of(["a", "b,a long id"]), [[amount, 7][..], [0, amount][..]], cents => cents)
    written = Money.units(amount).text()
    expect out.bytes() == "a,{written},0.00\n\"b,a long id\",0.07,{written}\n".bytes
  }
}
