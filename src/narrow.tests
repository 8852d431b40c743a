test "numbers come back from all of the rows or from some" {
  large: u32 = each(65_535, 65_536, 4_000_000_000)
  column = Narrow.of([7, large, 0], 4_000_000_000) else panic("they're in range")
  expect column.pick([0, 1, 2], number => number) == [7, large, 0]
  expect column.pick([1, 2], number => number) == [large, 0]
}

test "a number that's out of range is refused" { expect Narrow.of([1, each(-1, 10)], 9) is none }
