import csv
import ./input { Money }

test "the CSV library reads back any text and amount" (name: Text, id: Text, amount: Total) {
  var out = RowWriter()
  out.add_header(["worker", name])
  out.add_text(id)
  out.add_amount(amount)
  out.end_row()
  text = out.bytes().utf8() else panic("the output is text")
  expect csv.rows(text, ',') == [["worker", name], [id, Money.units(amount).text()]]
}

test "only a cell that needs quotes gets them" {
  var out = RowWriter()
  out.add_header(["a b", "c,d", "e\"f", "g\nh", "i\rj"])
  expect out.bytes() == "a b,\"c,d\",\"e\"\"f\",\"g\nh\",\"i\rj\"\n".bytes
}
