data Outcome { taken: Int, postponed: Int, left: Int }

// Charges one worker 50, with 100 of their pay protected.
fn charge_fifty(pay: Cents, ceiling: Total? = none, paid: Total = 0, owed: Total = 0) -> Outcome {
  var left: List<Cents> = [pay]
  line = deduct([50], ceiling, Account { paid: [paid], owed: [owed] }, 100, edit left)
  Outcome { taken: line.taken[0], postponed: line.postponed[0], left: left[0] }
}

test "only the pay above the protected amount is taken, and the rest is postponed" {
  expect charge_fifty(150) == Outcome { taken: 50, postponed: 0, left: 100 }
  expect charge_fifty(149) == Outcome { taken: 49, postponed: 1, left: 100 }
  expect charge_fifty(99) == Outcome { taken: 0, postponed: 50, left: 99 }
}

test "a charge stops at the ceiling, and what's above it isn't postponed" {
  expect charge_fifty(500, ceiling: 80, paid: 60) == Outcome { taken: 20, postponed: 0, left: 480 }
  expect charge_fifty(105, ceiling: 80, paid: 60) == Outcome { taken: 5, postponed: 15, left: 100 }
  expect charge_fifty(500, ceiling: 80, paid: 90) == Outcome { taken: 0, postponed: 0, left: 500 }
}

test "what was postponed is taken along with today's charge" {
  expect charge_fifty(500, owed: 30) == Outcome { taken: 80, postponed: 0, left: 420 }
  expect charge_fifty(110, owed: 30) == Outcome { taken: 10, postponed: 70, left: 100 }
}

test "a debt that doesn't fit under a lowered ceiling stays owed" {
  expect charge_fifty(500, ceiling: 80, paid: 70, owed: 30)
    == Outcome { taken: 10, postponed: 20, left: 490 }
}
