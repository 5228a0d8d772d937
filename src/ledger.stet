// Sets payments against the lines that have fallen due. Each function is given the lines and the
// payments of just one authority and kind, both in order of date, so nothing can be set off.
import json { Json }
import time { Date }
import ./book { Party }
import ./money { Usd }
import ./payments { NumberedPayment }
import ./running_totals { RunningTotals }
import ./settlements { Settlement }

// Shares each payer's payments among their lines, oldest first.
pub fn with_paid(take lines: List<Settlement>, payments: [NumberedPayment]) -> List<Settlement> {
  var unspent = Map<Party, Usd>()
  for it in payments {
    unspent.get_or_insert(it.payment.payer, 0) += it.payment.amount
  }

  for edit line in lines {
    edit left = unspent.get_or_insert(line.payer, 0)
    line.paid = min(left, line.amount)
    left -= line.paid
  }

  lines
}

// What's outstanding for one payer.
pub data Balance {
  since: Date,  // when their oldest line that isn't paid in full fell due
  payer: Party,
  amount: Usd,
}

pub Balance is Json

// Returns a balance for each payer who has one, in the order of the lines that they date from.
pub fn balances(lines: [Settlement]) -> List<Balance> {
  var by_payer = Map<Party, Balance>()
  for line in lines {
    if line.paid == line.amount { continue }

    edit balance = by_payer.get_or_insert(line.payer, Balance {
      since: line.due_on,
      payer: line.payer,
      amount: 0,
    })

    balance.amount += line.amount - line.paid
  }

  by_payer.values()
}

// A payment that's more than the `owed` that was left on its date.
pub data Overpayment { on: Date, position: Size, owed: Usd }

pub fn first_overpayment(lines: [Settlement], payments: [NumberedPayment]) -> Overpayment? {
  due = running_due(lines)
  var paid_so_far = Map<Party, Usd>()
  for numbered in payments {
    NumberedPayment { payment, position } = numbered
    edit paid = paid_so_far.get_or_insert(payment.payer, 0)
    owed = due.through(payment.payer, payment.on) - paid
    if payment.amount > owed { return Overpayment { on: payment.on, position, owed } }
    paid += payment.amount
  }

  none
}

// Returns the date on which each line was paid in full, by its payer and due date.
pub fn paid_off_dates(
  lines: [Settlement],
  payments: [NumberedPayment],
) -> Map<(Party, Date), Date> {
  due = running_due(lines)
  paid = running_paid(payments)
  var dates = Map<(Party, Date), Date>()
  for line in lines {
    if paid.reaches(line.payer, due.through(line.payer, line.due_on)) is some(date) {
      dates[(line.payer, line.due_on)] = date
    }
  }

  dates
}

fn running_due(lines: [Settlement]) -> RunningTotals {
  var due = RunningTotals()
  for line in lines { due.add(line.payer, line.due_on, line.amount) }
  due
}

fn running_paid(payments: [NumberedPayment]) -> RunningTotals {
  var paid = RunningTotals()
  for it in payments { paid.add(it.payment.payer, it.payment.on, it.payment.amount) }
  paid
}
