// The first step of a payday: hours and rates become gross pay.
import ./bands { Bands, weighed }
import ./money { Cents, Hours, Rate, Unrounded, max_cents, max_hours, max_multiplier, nearest_cent }

// An hour's plain pay, as an overtime factor. Hours are in hundredths, so hours times a factor
// times a rate is in millionths of a cent.
pub const plain_time = 10_000

const max_premium = (max_multiplier - 1) * plain_time

// Bands of hours. A factor is what's paid on top of plain time, so time and a half is 5,000.
pub type Overtime = Bands where it.all(band => band.factor <= max_premium)

// Each list has an item for each worker.
pub data Earnings { base_pay: List<Cents>, overtime_premium: List<Cents>, gross: List<Cents> }
  where base_pay.size == gross.size, overtime_premium.size == gross.size

// Every hour is paid at the worker's rate, and overtime earns a premium on top of that.
pub spec fn are_right(earned: Earnings, hours: [Hours], rates: [Rate], overtime: Overtime) -> Bool {
  earned.gross.size == hours.size == rates.size and every i in 0..hours.size {
    earned.base_pay[i] == nearest_cent(hours[i] * plain_time * rates[i])
      and earned.overtime_premium[i] == nearest_cent(weighed(overtime, hours[i]) * rates[i])
      and earned.gross[i] == earned.base_pay[i] + earned.overtime_premium[i]
  }
}

pub fn calculate(hours: [Hours], rates: [Rate], overtime: Overtime) -> Earnings {
  require rates.size == hours.size
  claim never panics
  claim are_right(result, hours, rates, overtime)

  base_pay = pay_plain_time(hours, rates)
  weighed_hours = bands.weigh(hours.map(worked => bands.Quantity(worked)), overtime)
  prove every worked in hours { weighed(overtime, worked) <= max_hours * max_premium } by {
    bands.weight_is_limited(overtime, overtime.size, worked, max_premium)
  }

  overtime_premium = pay_premium(weighed_hours, rates)
  gross = add(base_pay, overtime_premium)
  Earnings { base_pay, overtime_premium, gross }
}

simd fn pay_plain_time(hours: [Hours], rates: [Rate]) -> List<Cents> {
  require rates.size == hours.size
  claim result.size == hours.size
  claim every i in 0..hours.size { result[i] == nearest_cent(hours[i] * plain_time * rates[i]) }

  var pay = List<Cents>()
  for i, rate in rates { pay.push(money.round(Int(hours[i] * plain_time) * rate)) }
  pay
}

simd fn pay_premium(weighed_hours: [Unrounded], rates: [Rate]) -> List<Cents> {
  require rates.size == weighed_hours.size
  proved require every weight in weighed_hours { weight <= max_hours * max_premium }
  claim never panics
  claim result.size == rates.size
  claim every i in 0..rates.size { result[i] == nearest_cent(weighed_hours[i] * rates[i]) }

  var pay = List<Cents>()
  for i, rate in rates { pay.push(money.round(Int(u32(weighed_hours[i])) * rate)) }
  pay
}

simd fn add(first: [Cents], second: [Cents]) -> List<Cents> {
  require first.size == second.size
  proved require every i in 0..first.size { first[i] + second[i] <= max_cents }
  claim never panics
  claim result.size == first.size
  claim every i in 0..first.size { result[i] == first[i] + second[i] }

  var sums = List<Cents>()
  for i, amount in first { sums.push(amount + second[i]) }
  sums
}
