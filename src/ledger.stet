// Sets payments against the lines that have fallen due. Each function is given the lines and the
// payments of just one authority and kind, both in order of date, so nothing can be set off.
import json { Json }
import time { Date }
import ./book { Party }
import ./money { Usd }
import ./payments { NumberedPayment, are_by_date, paid_in_all, paid_through }
import ./running_totals { Posting }
import ./settlements { Settlement, are_in_order }

spec fn due_in_all(lines: [Settlement], payer: Party) -> Usd {
  lines.sum(line => if line.payer == payer { line.amount } else { 0 })
}

spec fn due_through(lines: [Settlement], payer: Party, date: Date) -> Usd {
  lines.sum(line => if line.payer == payer and line.due_on <= date { line.amount } else { 0 })
}

spec fn shown_as_paid(lines: [Settlement], payer: Party) -> Usd {
  lines.sum(line => if line.payer == payer { line.paid } else { 0 })
}

spec fn shown_as_owed(owed: [Balance], payer: Party) -> Usd {
  owed.sum(balance => if balance.payer == payer { balance.amount } else { 0 })
}

// Whether each line has what its payer's earlier lines leave of the payments, up to its amount.
pub spec fn are_paid_oldest_first(lines: [Settlement], payments: [NumberedPayment]) -> Bool {
  opaque
  are_in_order(lines)
    and every index, line in lines {
      left = paid_in_all(payments, line.payer) - due_in_all(lines[..index], line.payer)
      line.paid == min(max(left, 0), line.amount)
    }
    and every payer: Party {
      shown_as_paid(lines, payer) == min(paid_in_all(payments, payer), due_in_all(lines, payer))
    }
}

// Whether each payer with something outstanding has one balance, for just that amount.
pub spec fn are_balances_of(owed: [Balance], lines: [Settlement]) -> Bool {
  opaque
  owed.all_distinct(balance => balance.payer)
    and every balance in owed { balance.amount > 0 }
    and every payer: Party {
      shown_as_owed(owed, payer) == due_in_all(lines, payer) - shown_as_paid(lines, payer)
    }
}

// Whether there's no day by which a payer's payments had come to more than had fallen due.
pub spec fn are_never_overpaid(lines: [Settlement], payments: [NumberedPayment]) -> Bool {
  opaque
  every payer: Party {
    every date: Date {
      paid_through(payments, payer, date) <= due_through(lines, payer, date)
    }
  }
}

// Whether what's paid plus what's owed is what has fallen due, and neither is negative.
pub spec fn is_balanced(lines: [Settlement], owed: [Balance], payments: [NumberedPayment]) -> Bool {
  opaque
  every payer: Party {
    paid = paid_in_all(payments, payer)
    shown_as_paid(lines, payer) == paid
      and paid + shown_as_owed(owed, payer) == due_in_all(lines, payer)
      and paid >= 0
      and shown_as_owed(owed, payer) >= 0
  }
}

pub proof fn balances_unless_overpaid(
  lines: [Settlement],
  owed: [Balance],
  payments: [NumberedPayment],
) {
  require are_paid_oldest_first(lines, payments) and are_balances_of(owed, lines)
  require are_never_overpaid(lines, payments)

  claim is_balanced(lines, owed, payments)

  last_day = Date { year: 9999, month: 12, day: 31 }
  prove every payer: Party { paid_in_all(payments, payer) <= due_in_all(lines, payer) } by {
    prove paid_in_all(payments, payer) == paid_through(payments, payer, last_day)
    prove due_in_all(lines, payer) == due_through(lines, payer, last_day)
  }
}

// Shares each payer's payments among their lines, oldest first.
pub fn with_paid(take lines: List<Settlement>, payments: [NumberedPayment]) -> List<Settlement> {
  proved require are_in_order(lines)

  claim result.size == old lines.size
  claim every index, line in result { line == Settlement { ..(old lines)[index], paid: line.paid } }
  claim are_paid_oldest_first(result, payments)

  var unspent = Map<Party, Usd>()
  for index, it in payments {
    invariant every payer: Party {
      (unspent.get(payer) else 0) == paid_in_all(payments[..index], payer)
    }

    unspent.get_or_insert(it.payment.payer, 0) += it.payment.amount
  }

  for index, edit line in lines {
    invariant every payer: Party {
      (unspent.get(payer) else 0)
        == max(paid_in_all(payments, payer) - due_in_all(lines[..index], payer), 0)
    }

    invariant every payer: Party {
      shown_as_paid(lines[..index], payer) + (unspent.get(payer) else 0)
        == paid_in_all(payments, payer)
    }

    invariant every at in 0..index {
      lines[at].paid == min(
        max(paid_in_all(payments, lines[at].payer) - due_in_all(lines[..at], lines[at].payer), 0),
        lines[at].amount,
      )
    }

    edit left = unspent.get_or_insert(line.payer, 0)
    line.paid = min(left, line.amount)
    left -= line.paid
  }

  lines
}

// What's outstanding for one payer.
pub data Balance {
  since: Date,  // when their oldest line that isn't paid in full fell due
  payer: Party,
  amount: Usd,
}

pub Balance is Json

// Returns a balance for each payer who has one, in the order of the lines that they date from.
pub fn balances(lines: [Settlement]) -> List<Balance> {
  proved require every line in lines { line.paid <= line.amount }

  claim are_balances_of(result, lines)

  var by_payer = Map<Party, Balance>()
  for index, line in lines {
    invariant every payer, balance in by_payer { balance.payer == payer and balance.amount > 0 }
    invariant every payer: Party {
      shown_as_owed(by_payer.values(), payer)
        == due_in_all(lines[..index], payer) - shown_as_paid(lines[..index], payer)
    }

    if line.paid == line.amount { continue }

    edit balance = by_payer.get_or_insert(line.payer, Balance {
      since: line.due_on,
      payer: line.payer,
      amount: 0,
    })

    balance.amount += line.amount - line.paid
  }

  by_payer.values()
}

// A payment that's more than the `owed` that was left on its date.
pub data Overpayment { on: Date, position: Size, owed: Usd }

pub fn first_overpayment(lines: [Settlement], payments: [NumberedPayment]) -> Overpayment? {
  proved require are_in_order(lines) and are_by_date(payments)

  claim (result is none) == are_never_overpaid(lines, payments)

  due = running_totals.add_up(lines, line => Posting {
    payer: line.payer,
    at: line.due_on,
    amount: line.amount,
  })

  var paid_so_far = Map<Party, Usd>()
  for index, numbered in payments {
    invariant every payer: Party {
      (paid_so_far.get(payer) else 0) == paid_in_all(payments[..index], payer)
    }

    invariant every payer: Party {
      every date: Date {
        paid_through(payments[..index], payer, date) <= due_through(lines, payer, date)
      }
    }

    NumberedPayment { payment, position } = numbered
    edit paid = paid_so_far.get_or_insert(payment.payer, 0)
    owed = due.through(payment.payer, payment.on) - paid
    if payment.amount > owed { return Overpayment { on: payment.on, position, owed } }
    paid += payment.amount
  }

  none
}
