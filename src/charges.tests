import ./bands { Band }

test "each band's percentage applies only to the pay inside it" {
  formula = Formula.banded([
    Band { above: 100_00, factor: 100_000 },
    Band { above: 500_00, factor: 220_000 },
  ])
  expect calculate([100_00, 500_00, 600_00], formula, [pack(:standard); 3]) == [0, 40_00, 62_00]
}

test "bands are added up before they're rounded" {
  // Each band comes to 0.4 of a cent.
  formula = Formula.banded([Band { above: 0, factor: 100_000 }, Band { above: 4, factor: 200_000 }])
  expect calculate([6], formula, [pack(:standard)]) == [1]
}

test "a worker's own charge replaces the firm's" {
  choices: List<Choice> = [:standard, :share(62_000), :fixed(3_00), :fixed(0)]
  expect calculate([250_00; 4], :fixed(10_00), choices.map(pack)) == [10_00, 15_50, 3_00, 0]
}

test "the ends of each range of choices stay apart" {
  choices: List<Choice> = [:fixed(max_cents), :share(0), :share(million), :standard]
  expect calculate([7; 4], :fixed(9), choices.map(pack)) == [max_cents, 0, 7, 9]
}
