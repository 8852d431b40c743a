// Why the slip takes just what the search for its taxable pay supposed that it would.
part of clerk

proof fn demands_what_is_wanted(firm: Rules, worker: Worker, at: Int) {
  require worker.is_valid(firm), 0 < at < firm.deductions.size

  spec demand = terms(firm, worker).demands[at - 1]
  claim 0 <= demand.wanted == wanted(firm, worker, at)
  claim demand.untaxed
    == untaxed_part(demand.wanted, firm.deductions[at].taxation, paid(worker, at))

  charge_is_never_negative(firm, worker, at)
}

proof fn follows_the_terms(firm: Rules, worker: Worker, at: Int) {
  require worker.is_valid(firm), 0 < at <= firm.deductions.size

  spec (given, pay) = (terms(firm, worker), taxable_pay(firm, worker))
  claim given.spare(pay, at - 1) == max(left_after(firm, worker, at) - firm.protected_pay, 0)
  claim given.untaxed(pay, at - 1) == untaxed_above(firm, worker, at)

  if at > 1 {
    follows_the_terms(firm, worker, at - 1)
    demands_what_is_wanted(firm, worker, at - 1)
  }
}

proof fn untaxes_only_what_is_taken(firm: Rules, worker: Worker, at: Int) {
  require worker.is_valid(firm), 0 < at <= firm.deductions.size
  claim 0 <= untaxed_above(firm, worker, at) <= taken_above(firm, worker, at)

  if at > 1 {
    untaxes_only_what_is_taken(firm, worker, at - 1)
    charge_is_never_negative(firm, worker, at - 1)
  }
}

// The same goes for any other trial that leaves room for deductions that weren't cut.
proof fn meets_all_above(firm: Rules, worker: Worker, trial: Int, at: Int) {
  spec given = terms(firm, worker)

  require worker.is_valid(firm), 0 < at <= firm.deductions.size
  require every above in 1..at { taken(firm, worker, above) == wanted(firm, worker, above) }
  require given.spare(trial, 0) >= taken_above(firm, worker, at)

  claim given.spare(trial, at - 1) == given.spare(trial, 0) - taken_above(firm, worker, at)
  claim given.untaxed(trial, at - 1) == untaxed_above(firm, worker, at)

  if at > 1 {
    demands_what_is_wanted(firm, worker, at - 1)
    meets_all_above(firm, worker, trial, at - 1)
  }
}
