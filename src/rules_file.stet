// Reads a firm's rules from JSON.
import json { Json }
import ./bands { Band, Bands }
import ./charges { Formula }
import ./columns
import ./earnings { plain_time }
import ./input { Factor, Mistake, Percent, WrittenAmount, WrittenHours, WrittenTotal }
import ./money { Total }
import ./rules { Deduction, Rules, Taxation }

data RulesFile is Json {
  protected_pay: WrittenAmount,
  overtime: List<OvertimeEntry>,
  withholding: List<BandEntry>,
  deductions: List<DeductionEntry>,
}

type Multiplier = Factor where 1 <= it <= 5
type Priority = Int where it >= 1

data OvertimeEntry is Json { after_hours: WrittenHours, multiplier: Multiplier }
data BandEntry is Json { above: WrittenAmount, percent: Percent }

data DeductionEntry is Json {
  name: Text,
  priority: Priority,
  optional: Bool,
  percent: Percent?,
  amount: WrittenAmount?,
  yearly_ceiling: WrittenTotal?,
  before_tax: Bool = false,
  before_tax_limit: WrittenTotal?,
}

pub fn read(text: Str) -> Rules {
  file = json.decode_strict<RulesFile>(text) catch e { fail Mistake { message: "{e}" } }
  overtime = rising("overtime", file.overtime.map(OvertimeEntry.band))
  withholding = rising("withholding", file.withholding.map(BandEntry.band))
  var deductions = List<Deduction>()
  for entry in file.deductions {
    deduction = entry.deduction()
    for earlier in deductions { check_distinct(earlier, deduction) }
    deductions.push(deduction)
  }

  Rules(u32(file.protected_pay.units), overtime, :banded(withholding), deductions)
}

fn OvertimeEntry.band(self) -> Band {
  Band { above: u32(@after_hours.units), factor: u32(@multiplier.units - plain_time) }
}

fn BandEntry.band(self) -> Band {
  Band { above: u32(@above.units), factor: u32(@percent.units) }
}

fn rising(section: Str, take listed: List<Band>) -> Bands {
  for at in 1..listed.size {
    if listed[at].above <= listed[at - 1].above {
      fail Mistake { message: "\"{section}[{at}]\": must start above the one before it" }
    }
  }

  listed
}

fn DeductionEntry.deduction(self) -> Deduction {
  if input.is_formula(@name) {
    fail Mistake { message: "a spreadsheet would take the name \"{@name}\" for a formula" }
  }

  if @name.is_blank() or columns.is_reserved(@name) {
    fail Mistake { message: "a deduction can't be named \"{@name}\"" }
  }

  formula: Formula = match (@percent, @amount) {
    (some(percent), none) => :banded([Band { above: 0, factor: u32(percent.units) }])
    (none, some(amount)) => :fixed(u32(amount.units))
    else => fail Mistake { message: "\"{@name}\" needs either a percent or an amount" }
  }

  Deduction {
    name: @name,
    kind: if @optional { :optional } else { :mandatory },
    priority: @priority,
    ceiling: @yearly_ceiling.map(ceiling => Total(ceiling.units)),
    formula,
    taxation: @taxation(),
  }
}

fn DeductionEntry.taxation(self) -> Taxation {
  if @before_tax {
    return :before_tax(@before_tax_limit.map(limit => Total(limit.units)))
  }

  if @before_tax_limit is not none {
    fail Mistake { message: "\"{@name}\" has a before_tax_limit, but isn't before tax" }
  }

  :after_tax
}

// With a tie, the firm wouldn't have said which deduction to cut first.
fn check_distinct(first: Deduction, second: Deduction) {
  if first.name == second.name {
    fail Mistake { message: "two deductions are named \"{first.name}\"" }
  }

  if first.kind == second.kind and first.priority == second.priority {
    fail Mistake { message: "\"{first.name}\" and \"{second.name}\" have the same priority" }
  }
}
