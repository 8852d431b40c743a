// What the readers of the firm's files share.
import unicode

// Why a file was refused, in words for the person who has to mend it.
pub data Mistake { message: Text }

// A file can't be used as it is, though the quick reader that found this out can't say why.
pub data Flawed {}

// A stray space would make one worker into two, each with their own ceilings. A spreadsheet's
// no-break space is as hard to see as any other.
pub fn has_space_around(id: Str) -> Bool { unicode.trim(id).size != id.size }

// Numbers as they're written in the files, with the limits of money.stet.
pub type Money = Decimal(2)
pub type WrittenAmount = Money where 0 <= it <= 37_200_000
pub type WrittenTotal = Money where 0 <= it < 1_000_000_000_000_000
pub type WrittenRate = Money where 0 <= it < 10_000
pub type WrittenHours = Money where 0 <= it <= 744

pub type Factor = Decimal(4)
pub type Percent = Factor where 0 <= it <= 100  // Its units are millionths of the whole.
