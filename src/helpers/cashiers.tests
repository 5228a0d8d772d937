// Generates payments for a motel. Any amount at all would nearly always be refused, so these are
// worked out from the lines of the book with no payments.
import ../../lodging_tax { Account, assess }
import ../book { Book, Payment, PaymentKind }
import ../money { Usd }
import ../settlements { Settlement }
import ./motels { Motel, Offset, last_offset }

type Portion = everything | oldest_line | a_cent_short_of_a_line | half | a_cent

// A payment to or from the payer of one of the lines, some days after that line falls due.
type Plan { line: u8, wait: Offset, portion: Portion }

pub type Cashier { plans: [Plan; 8] }

// Gives the book payments, in no order, of which none is more than was owed.
pub fn Cashier.pay(self, motel: Motel, take book: Book) -> Book {
  debts = assess(book, motel.date(last_offset)).accounts.flat_map(debts_in)
  if debts.is_empty() { return book }

  var payments = @plans.map(plan => {
    Debt { authority, kind, line } = debts[Int(plan.line) % debts.size]
    on = line.due_on.plus_days(plan.wait) else panic("that's a date")
    Payment { on, authority, payer: line.payer, kind, amount: 0 }
  })

  for index in List.filled_by(payments.size, at => at).sorted_by(at => payments[at].on) {
    payment = payments[index]
    own = debts.filter(debt => debt.is_paid_by(payment) and debt.line.due_on <= payment.on)
    paid = payments.filter(other => own[0].is_paid_by(other)).sum(other => other.amount)
    payments[index].amount = @plans[index].portion.amount(own, paid)
  }

  Book { ..book, payments: payments.filter(payment => payment.amount > 0) }
}

type Debt { authority: Text, kind: PaymentKind, line: Settlement }

fn debts_in(account: Account) -> List<Debt> {
  account.refunds.map(line => Debt { authority: account.authority, kind: :refund, line })
    + account.back_taxes.map(line => Debt { authority: account.authority, kind: :back_tax, line })
}

fn Debt.is_paid_by(self, payment: Payment) -> Bool {
  payment.authority == @authority and payment.kind == @kind and payment.payer == @line.payer
}

fn Portion.amount(self, debts: [Debt], paid: Usd) -> Usd {
  balances = List.filled_by(debts.size, at => debts[..at + 1].sum(debt => debt.line.amount) - paid)
  oldest = balances.first_where(balance => balance > 0) else return 0
  owed = balances[balances.size - 1]
  match self {
    :everything => owed
    :oldest_line => oldest
    :a_cent_short_of_a_line => oldest - 0.01
    :half => Usd.units(owed.units / 2)
    :a_cent => 0.01
  }
}
