// Why the search finds the least taxable pay that results in itself. No rate is above 100%, so a
// cent more of trial pay never raises the withholding, or the result, by more than a cent.
part of taxable

pub proof fn takes_only_what_is_spare(terms: Terms, trial: Int, count: Int) {
  require terms.are_valid(), trial >= 0, 0 <= count <= terms.demands.size
  claim 0 <= terms.untaxed(trial, count) <= terms.spare(trial, 0) - terms.spare(trial, count)
  claim terms.spare(trial, 0) <= terms.gross

  if count > 0 { takes_only_what_is_spare(terms, trial, count - 1) }
}

pub proof fn more_tax_leaves_less(terms: Terms, lower: Int, higher: Int, count: Int) {
  require terms.are_valid(), 0 <= lower <= higher, 0 <= count <= terms.demands.size

  spec less_spare = terms.spare(lower, count) - terms.spare(higher, count)
  spec less_untaxed = terms.untaxed(lower, count) - terms.untaxed(higher, count)
  claim less_spare >= 0 and less_untaxed >= 0 and less_spare + less_untaxed <= higher - lower

  charges.rises_slowly(terms.choice, terms.formula, lower, higher)
  if count > 0 { more_tax_leaves_less(terms, lower, higher, count - 1) }
}

pub proof fn untaxed_only_grows(terms: Terms, trial: Int, fewer: Int, more: Int) {
  require terms.are_valid(), 0 <= fewer <= more <= terms.demands.size
  claim terms.untaxed(trial, fewer) <= terms.untaxed(trial, more)

  if fewer < more { untaxed_only_grows(terms, trial, fewer, more - 1) }
}

pub proof fn results_in_itself(terms: Terms) {
  require terms.are_valid()

  spec answer = terms.taxable_pay()
  claim 0 <= answer <= terms.gross and terms.resulting(answer) == answer

  takes_only_what_is_spare(terms, answer, terms.demands.size)
  if answer > 0 {
    // A cent less results in more than itself, so the answer can't result in less.
    prove terms.resulting(answer - 1) > answer - 1
    more_tax_leaves_less(terms, answer - 1, answer, terms.demands.size)
  }
}

pub proof fn moves_toward_the_answer(terms: Terms, trial: Int) {
  require terms.are_valid(), trial >= 0

  spec (answer, resulting) = (terms.taxable_pay(), terms.resulting(trial))
  claim if trial < answer { trial < resulting <= answer } else { answer <= resulting <= trial }

  results_in_itself(terms)
  more_tax_leaves_less(terms, min(trial, answer), max(trial, answer), terms.demands.size)
}

proof fn is_all_taxed(terms: Terms) {
  require terms.are_valid(), every demand in terms.demands { demand.untaxed == 0 }
  claim terms.taxable_pay() == terms.gross
}

pub proof fn demand_is_valid(
  deduction: Deduction,
  choice: Choice,
  gross: Int,
  paid: Int,
  owed: Int,
) {
  require gross >= 0, owed >= 0

  spec demand = demand_of(deduction, choice, gross, paid, owed)
  claim 0 <= demand.untaxed <= demand.wanted
}

proof fn terms_are_valid(firm: Rules, sheet: Timesheet, so_far: Totals, gross: Int, row: Int) {
  require are_aligned(firm, sheet, so_far), 0 <= row < sheet.hours.size, gross >= 0

  spec terms = terms_in(firm, sheet, so_far, gross, row)
  claim terms.are_valid()

  prove every at, demand in terms.demands { 0 <= demand.untaxed <= demand.wanted } by {
    account = so_far.accounts[at + 1]
    choice = unpack(sheet.choices[at + 1][row])
    demand_is_valid(firm.deductions[at + 1], choice, gross, account.paid[row], account.owed[row])
  }
}
