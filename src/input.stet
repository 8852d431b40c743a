// What the readers of the firm's files share.
import ./money { amount_text }

// Why a file was refused, in words for the person who has to mend it.
pub data Mistake { message: Text }

// A file can't be used as it is, though the quick reader that found this out can't say why.
pub data Flawed {}

// A spreadsheet runs a cell that starts with one of these.
pub inline fn is_formula_sign(byte: u8) -> Bool { byte is '=' | '+' | '-' | '@' }

pub fn is_formula(text: Str) -> Bool { text.get(0) is some(first) and is_formula_sign(first) }

// Numbers as they're written in the files, with the limits of money.stet.
pub type Money = Decimal(2)
pub type WrittenAmount = Money where 0 <= it <= 37_200_000
pub type WrittenTotal = Money where 0 <= it < 1_000_000_000_000_000
pub type WrittenRate = Money where 0 <= it < 10_000
pub type WrittenHours = Money where 0 <= it <= 744

pub type Factor = Decimal(4)
pub type Percent = Factor where 0 <= it <= 100  // Its units are millionths of the whole.

spec fn has_three_places(cell: [u8]) -> Bool {
  any point in 0..cell.size - 3 {
    cell[point] == '.' and every at in point + 1..=point + 3 { '0' <= cell[at] <= '9' }
  }
}

// The hundredths that a cell has, according to std. But `1.000` may mean a thousand, so it has
// none.
pub spec fn amount_in(cell: [u8]) -> Int? {
  opaque
  if has_three_places(cell) { return none }
  (try Money.read(try cell.utf8())).units
}

// Reads hours or money from a CSV cell. `Money.read` alone accepts zeros past the second place.
pub inline fn parse_money(cell: Str) -> Money? {
  claim result?.units == amount_in(cell.bytes)

  for at in 3..cell.size {
    if cell[at - 3] == '.' and cell.bytes[at - 2..at + 1].all(byte => byte.is_digit()) {
      return none
    }
  }

  Money.read(cell)
}

pub fn parse_total(cell: Str) -> money.Total? {
  claim if result is some(total) { amount_in(cell.bytes) == total and total <= money.max_total }
  claim if amount_in(cell.bytes) is some(total) and 0 <= total <= money.max_total {
    result == total
  }

  total = try WrittenTotal.of(try parse_money(cell))
  total.units
}

// An amount that one payday writes means the same to the next.
pub proof fn reads_back(hundredths: money.Total) {
  claim amount_in(amount_text(hundredths)) == hundredths

  number_reads_back(hundredths / 100, 0)
}
