// For proofs about amounts that are written four digits at a time.
import ./money { amount_text }

pub spec fn digit(number: Int) -> u8 { u8('0' + max(number, 0) % 10) }

pub spec fn last_two(number: Int) -> [u8] { [digit(number / 10), digit(number)] }

pub spec fn last_four(number: Int) -> [u8] {
  [digit(number / 1000), digit(number / 100), digit(number / 10), digit(number)]
}

// How many of the last four digits are leading zeros. The very last one never counts.
pub spec fn zeros_in(number: Int) -> Int {
  if number < 10 { 3 } else if number < 100 { 2 } else if number < 1000 { 1 } else { 0 }
}

pub proof fn ends_in_four_digits(number: Int) {
  require number >= 0
  claim decimal(number)
    == if number < 10_000 {
      last_four(number)[zeros_in(number)..]
    } else {
      decimal(number / 10_000) + last_four(number)
    }
}

pub proof fn ends_in_cents(amount: Int) {
  require amount >= 0
  claim amount_text(amount) == decimal(amount / 100) + ['.'] + last_two(amount % 100)
}

pub proof fn counts_digits(number: Int) {
  require 0 < number < 100_000_000_000_000_000
  claim decimal(number).size == u64(number).ilog10() + 1 <= 17

  prove decimal(number).size <= 17 and (decimal(number).size == u64(number).ilog10() + 1) by {
    unfold decimal(number) 17
  }
}
