import ./bands { Band }
import ./money { max_hours, max_rate }

test "time and a half after 40 hours, and double time after 60" {
  overtime: Overtime = [Band { above: 40_00, factor: 5_000 }, Band { above: 60_00, factor: 10_000 }]
  expect calculate([0, 40_00, 45_00, 62_00], [20_00; 4], overtime) == Earnings {
    base_pay: [0, 800_00, 900_00, 1_240_00],
    overtime_premium: [0, 0, 50_00, 240_00],
    gross: [0, 800_00, 950_00, 1_480_00],
  }
}

test "base pay and the premium are each rounded once" {
  // 0.50 hours at 10.01 is 5.005, and half of that is 2.5025.
  expect calculate([50], [10_01], [Band { above: 0, factor: 5_000 }])
    == Earnings { base_pay: [5_01], overtime_premium: [2_50], gross: [7_51] }
}

test "the most hours at the highest rate and multiplier fit" {
  earnings = calculate([max_hours], [max_rate], [Band { above: 0, factor: 40_000 }])
  expect earnings.gross == [37_199_962_80]
}
