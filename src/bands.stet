// Overtime and withholding both split a number into bands, and multiply each part by its own
// factor.
import ./money { Cents, Share, Unrounded, max_cents, million }

pub type Quantity = Cents  // Cents, or hundredths of an hour, which have a smaller range.

// A band runs from `above` to where the next one starts. The last one has no end.
pub data Band { above: Quantity, factor: Share }

pub type Bands = List<Band> where every at in 1..it.size { it[at - 1].above < it[at].above }

// How much of the value falls in one band.
pub spec fn part_in(bands: [Band], at: Int, value: Int) -> Int {
  if not 0 <= at < bands.size { return 0 }
  top = if at + 1 < bands.size { min(value, bands[at + 1].above) } else { value }
  max(top - bands[at].above, 0)
}

// The value's parts in the first `count` bands, each multiplied by its band's factor.
pub spec fn weighed_by_first(bands: [Band], count: Int, value: Int) -> Int {
  if not 0 < count <= bands.size { return 0 }
  weighed_by_first(bands, count - 1, value)
    + part_in(bands, count - 1, value) * bands[count - 1].factor
}

pub spec fn weighed(bands: [Band], value: Int) -> Int { weighed_by_first(bands, bands.size, value) }

// The bands don't overlap, so no sum on the way is more than the value at the largest factor.
pub proof fn weight_is_limited(bands: Bands, count: Int, value: Int, most: Int) {
  require 0 <= count <= bands.size, value >= 0, most >= 0
  require every band in bands { band.factor <= most }
  claim 0
    <= weighed_by_first(bands, count, value)
    <= most * if count < bands.size { min(value, bands[count].above) } else { value }

  if count > 0 { weight_is_limited(bands, count - 1, value, most) }
}

// A larger value weighs no less, and the extra is weighed by no more than a million.
pub proof fn weight_rises_slowly(bands: Bands, count: Int, lower: Int, higher: Int) {
  require 0 <= count <= bands.size, 0 <= lower <= higher

  spec end = if count < bands.size { bands[count].above } else { higher }
  claim 0
    <= weighed_by_first(bands, count, higher) - weighed_by_first(bands, count, lower)
    <= million * (min(higher, end) - min(lower, end))

  if count > 0 { weight_rises_slowly(bands, count - 1, lower, higher) }
}

pub fn weigh(values: [Quantity], bands: Bands) -> List<Unrounded> {
  claim never panics
  claim result.size == values.size
  claim every i in 0..values.size { result[i] == weighed(bands, values[i]) }

  var sums: List<Unrounded> = List.filled(values.size, 0)
  for at, band in bands {
    invariant every i in 0..values.size { sums[i] == weighed_by_first(bands, at, values[i]) }

    end = if at + 1 < bands.size { bands[at + 1].above } else { max_cents }
    prove every value in values {
      weighed_by_first(bands, at + 1, value) <= max_cents * million
    } by {
      weight_is_limited(bands, at + 1, value, million)
    }

    add_band(values, band, end, edit sums)
  }

  sums
}

simd fn add_band(values: [Quantity], band: Band, end: Quantity, edit sums: [Unrounded]) {
  require sums.size == values.size
  proved require every i in 0..values.size {
    sums[i] + max(min(values[i], end) - band.above, 0) * band.factor <= max_cents * million
  }

  claim never panics
  claim every i in 0..values.size {
    sums[i] == (old sums)[i] + max(min(values[i], end) - band.above, 0) * band.factor
  }

  for i, value in values {
    part = max(min(value, end), band.above) - band.above
    sums[i] += Int(part) * band.factor
  }
}
