test "each part of a value gets its own band's factor" {
  bands: Bands = [
    Band { above: 10, factor: 2 },
    Band { above: 20, factor: 0 },
    Band { above: 30, factor: 5 },
  ]
  expect weigh([0, 10, 11, 20, 25, 30, 31], bands) == [0, 0, 2, 20, 20, 20, 25]
}

test "with no bands, nothing has any weight" { expect weigh([0, max_cents], []) == [0, 0] }

test "the largest value at the largest factor fits" {
  expect weigh([max_cents], [Band { above: 0, factor: million }]) == [max_cents * million]
}
