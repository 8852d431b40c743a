import sim
import ./places { place_of }

// Each column has its own number of bits, from none to all 63.
fn any_numbers(rows: Int, columns: Int) -> List<Int> {
  limits = List.filled_by(columns, _ => Int.max_value() >> Sim.below(64))
  List.filled_by(rows * columns, at => {
    limit = limits[at % columns]
    sim.one_of([0, limit, Sim.below(max(limit, 1))])
  })
}

test "every number comes back, by its column or by its place" (size: u8) {
  (rows, columns) = (1 + size % 20, 1 + Sim.below(6))
  tables = List.filled_by(3, _ => any_numbers(rows, columns))
  batches = tables.map(numbers => Packed.of(numbers, columns))
  wanted = List.filled_by(Sim.below(40), _ => place_of(Sim.below(3), Sim.below(rows)))
  for column, found in gather(batches, wanted, columns) {
    expect found.map(number => Int(number))
      == wanted.map(place => tables[batch_of(place)][row_of(place) * columns + column])
    some_rows = wanted.map(place => u16(row_of(place)))
    expect batches[0].column(column, some_rows, number => Int(number))
      == some_rows.map(row => tables[0][row * columns + column])
  }
}

test "a column takes only the bytes that its largest number needs" {
  expect Packed.of([0, 255, 256, 0, 1, 1], 3).row_size == 0 + 1 + 2
}
