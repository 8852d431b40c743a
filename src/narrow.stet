// A batch's column of the timesheet, in half the space if its numbers allow, as most do.
import ./places { Row }

pub type Narrow = short(List<u16>) | long(List<u32>)

pub spec fn Narrow.numbers(self) -> [Int] {
  match self {
    :short(numbers) => numbers
    :long(numbers) => numbers
  }
}

// This is none unless every number is from 0 to `most`.
pub simd fn Narrow.of(numbers: [Int], most: u32) -> Narrow? {
  claim (result is not none) == every number in numbers { 0 <= number <= most }
  claim if result is some(narrow) { narrow.numbers() == numbers }

  var smallest = 0, largest = 0
  for number in numbers {
    (smallest, largest) = (min(smallest, number), max(largest, number))
  }

  if smallest < 0 or largest > most { return none }
  if largest <= u16.max_value() { return :short(numbers.map(number => u16(number))) }
  :long(numbers.map(number => u32(number)))
}

// The numbers in these rows, which rise.
pub inline fn Narrow.pick<T: Plain>(self, rows: [Row], convert: fn(u32) -> T) -> List<T> {
  match self {
    :short(numbers) if rows.size == numbers.size => numbers.map(number => convert(number))
    :long(numbers) if rows.size == numbers.size => numbers.map(number => convert(number))
    :short(numbers) => rows.map(row => convert(numbers[row]))
    :long(numbers) => rows.map(row => convert(numbers[row]))
  }
}
