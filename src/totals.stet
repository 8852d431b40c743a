// Each worker's totals for the year so far.
import ./deductions { Account }
import ./money { Total }

// Each list of amounts has a row for each worker, and there's an account for each deduction.
pub data Totals { gross: List<Total>, take_home: List<Total>, accounts: List<Account> }
  where take_home.size == gross.size, every account in accounts { account.paid.size == gross.size }
