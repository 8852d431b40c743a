import sim
import ./places { place_of }

// Any number of bits, from none to all 63.
fn any_limit() -> Total { Int.max_value() >> Sim.below(64) }

test "every number comes back from its place, whatever the shape" (size: u8) {
  rows = size % 20
  limits = List.filled_by(1 + Sim.below(6), _ => any_limit())
  numbers =
    limits.map(limit => List.filled_by(rows, _ => sim.one_of([0, limit, Sim.below(max(limit, 1))])))
  shape = Shape(limits.map(limit => sim.one_of([limit, limit, any_limit()])))
  var load = Load(shape, rows), stored = Table(shape, 1)
  for column, listed in numbers { expect load.add_column(shape, column, listed) }
  stored.add_batch()

  // The rows go in backward, and the first of them is left out.
  stored.put(
    load,
    List.filled_by(rows, row => if row == 0 { 0 } else { place_of(1, rows - 1 - row) }),
    0,
  )
  wanted = List.filled_by(rows, row => u16(row)).filter(_ => Sim.below(4) > 0)
  for column, found in stored.columns(1, wanted) {
    expect found.map(number => Int(number))
      == wanted.map(row => if row == rows - 1 { 0 } else { numbers[column][rows - 1 - row] })
  }

  expect stored.columns(0, wanted).all(column => column.all(number => number == 0))
}

test "a column takes only the bits that its largest number needs" {
  expect Shape([(1 << 40) - 1, 0, (1 << 23) - 1]).words == 1
  expect Shape([(1 << 40) - 1, 0, 1 << 23]).words == 2
}

test "a place is filled only once, even with zeros" {
  var stored = Table(Shape([0]), 1)
  stored.put(Load(Shape([0]), 2), [5, 9], 9)
  expect stored.is_filled(5) and not stored.is_filled(9)
  expect stored.put(Load(Shape([0]), 1), [5], 9) fails Flawed {}
}

test "a negative number is refused" {
  var load = Load(Shape([9]), 2)
  expect not load.add_column(Shape([9]), 0, [1, -1])
}
