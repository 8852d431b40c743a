// Takes one deduction from every worker, as far as its ceiling and their protected pay allow.
import ./money { Cents, Total, max_total }

// Where each worker stands with one deduction: what they've paid this year, and what was postponed.
pub data Account { paid: List<Total>, owed: List<Total> } where owed.size == paid.size

// One deduction's line on each worker's slip. `postponed` is all that's still owed afterward.
pub data Line { taken: List<Cents>, postponed: List<Total> } where postponed.size == taken.size

// What's due is what was owed, and as much of today's charge as fits beside it under the ceiling.
pub spec fn due(charge: Int, ceiling: Total?, paid: Int, owed: Int) -> Int {
  limit = ceiling else return owed + charge
  owed + min(charge, max(limit - paid - owed, 0))
}

// What would be taken if there were enough pay. It's less than what's due only if the ceiling was
// lowered, or the totals were edited, after something was postponed.
pub spec fn collectable(charge: Int, ceiling: Total?, paid: Int, owed: Int) -> Int {
  limit = ceiling else return owed + charge
  min(owed + charge, max(limit - paid, 0))
}

// `left` is the pay that earlier deductions have left.
pub simd fn deduct(
  charges: [Cents],
  ceiling: Total?,
  account: Account,
  protected_pay: Cents,
  edit left: [Cents],
) -> Line {
  require charges.size == left.size, account.paid.size == left.size
  proved require every owed in account.owed { owed <= max_total }
  claim never panics
  claim result.taken.size == left.size
  claim every postponed in result.postponed { postponed <= max_total + money.max_cents }
  claim every i in 0..left.size {
    result.taken[i] == min(
      collectable(charges[i], ceiling, account.paid[i], account.owed[i]),
      max((old left)[i] - protected_pay, 0),
    )
      and result.taken[i] + result.postponed[i]
        == due(charges[i], ceiling, account.paid[i], account.owed[i])
      and left[i] == (old left)[i] - result.taken[i]
  }

  has_ceiling = ceiling is not none
  limit = ceiling else 0
  var taken: List<Cents> = List.filled(left.size, 0)
  var postponed: List<Total> = List.filled(left.size, 0)
  for i, charge in charges {
    owed = account.owed[i]
    wanted = owed + charge
    allowed = if has_ceiling { min(wanted, max(limit - account.paid[i], 0)) } else { wanted }
    spare = left[i] - min(left[i], protected_pay)
    amount = u32(min(allowed, Int(spare)))
    taken[i] = amount
    postponed[i] = max(allowed, owed) - amount
    left[i] -= amount
  }

  Line { taken, postponed }
}
