import ./authority { Exemption }
import ./book { Book, Payment }
import ./helpers/books { anns_book, anns_cash_book, overcharged, repaid_in_two_parts }
import ./helpers/cashiers { Cashier }
import ./helpers/motels { Motel, last_offset }
import ./helpers/samples {
  account, agreement, ann, april, booking, february, march, refund, state, state_rule, verdict,
}
import ./money { Amount }
import ./settlements { Settlement }

fn crediting_when_paid(book: Book) -> Book {
  strict = Authority { ..state, exemption: Exemption { ..state_rule, credits_when_paid: true } }
  Book { ..book, authorities: [strict] }
}

test "each night's credit waits until its refund is paid in full" {
  filings = account(crediting_when_paid(repaid_in_two_parts())).filings
  expect filings.map(it => it.credited) == [0, 100, 50, 0]
  expect filings.map(it => it.taxable_rent) == [2240, -1440, -800, 0]
  expect filings.map(it => it.tax_due) == [140, -90, -50, 0]
  expect filings.map(it => it.to_pay) == [140, 0, 0, 0]
  expect filings.map(it => it.carried_forward) == [0, 90, 140, 140]
  expect filings.map(it => it.refunded) == [0, 150, 0, 0]
}

test "part of a line earns the credits of the nights that it settles" {
  (paid, credit): (Amount, Usd) = each((100, 100), (149.99, 145))
  book = crediting_when_paid(anns_book([refund(ann, february(2), paid)]))
  expect account(book).filings.map(it => (it.credited, it.carried_forward))
    == [(0, 0), (credit, credit - 10), (0, credit - 10), (0, credit - 10)]
}

test "the nights on which nothing was collected are credited at once" {
  var book = crediting_when_paid(anns_book([refund(ann, march(5), 102)]))
  book.bookings[0].tax_collected = Map.of_pairs([("State", 102)])
  filings = account(book).filings
  expect filings.map(it => it.credited) == [0, 45, 105, 0]
  expect filings.map(it => it.tax_due) == [140, -35, -105, 0]
  expect filings.map(it => it.carried_forward) == [0, 35, 140, 140]
}

test "a credit doesn't wait for the payer's later lines" {
  book = crediting_when_paid(overcharged([refund(ann, march(1), 150), refund(ann, april(1), 25)]))
  expect account(book).filings.map(it => it.credited) == [0, 0, 150, 0]
}

test "where credits wait, a payment before the first period is refused" {
  expect verdict(crediting_when_paid(anns_book([refund(ann, 0, 150)])))
    == "payments[0]: amount is more than the 0.00 that was still owed on 2026-12-31"
}

test "the cents that the till can't pay hold back just one night's credit" {
  var book = crediting_when_paid(anns_cash_book(149.97, 0.05))
  book.payments.push(refund(ann, february(3), 149.95))
  expect account(book).filings[1..].map(it => (it.credited, it.taxable_rent))
    == [(145, -2160), (0, 0), (0, 0)]
  expect account(book).refunds_owed.map(row => (row.amount, row.cash)) == [(0.02, 0)]

  book.payments.push(refund(ann, march(9), 0.02))
  expect account(book).filings[1..].map(it => (it.credited, it.taxable_rent))
    == [(145, -2160), (5, -80), (0, 0)]
}

test "part of a night's refund earns no credit" {
  var book = crediting_when_paid(anns_cash_book(149.97, 0.05))
  book.payments = [refund(ann, february(3), 4.99), refund(ann, march(9), 7.01)]
  expect account(book).filings.map(it => it.credited) == [0, 0, 10, 0]
}

test "a line's nights are settled oldest first, and one date's in the book's order" {
  var book = crediting_when_paid(anns_book([refund(ann, february(3), 20)]))
  book.bookings.push(booking("Ann", "1", 4, none, :nightly(160)))
  expect account(book).filings[1].credited == 20
  book.bookings.reverse()
  expect account(book).filings[1].credited == 15
}

test "a credit doesn't wait for tax that was wrongly taken on its line's later nights" {
  var book = crediting_when_paid(overcharged([refund(ann, february(3), 50)]))
  book.agreements.push(agreement(ann, 14, march(1)))
  expect account(book).filings.map(it => it.credited) == [0, 50, 0, 0]
}

// What's still owed on a line is owed for its newest nights.
fn unpaid_nights(line: Settlement, nights: [NightTax]) -> List<NightTax> {
  var own = nights.filter(
    it => it.refund > 0 and it.night.payer == line.payer and it.settled_on() == line.due_on
  )
  own.sort_by(it => it.night.date)

  var unpaid = List<NightTax>()
  while unpaid.sum(it => it.refund) < line.amount - line.paid {
    unpaid.push(own.pop() else panic("a line is the total of its nights"))
  }

  unpaid
}

test "each credit is used once, or waits for its own refund" (motel: Motel, cashier: Cashier) {
  result = motel.account(cashier.pay(motel, motel.book()))
  unpaid = result.refunds.flat_map(line => unpaid_nights(line, result.nights))
  waiting = unpaid.filter(taxed => motel.rule.credits_when_paid and taxed.status is :refundable(_))
  expect result.filings.sum(it => it.to_pay) - (result.filings.last()?.carried_forward else 0)
    == result.nights.sum(it => it.tax) + waiting.sum(it => it.full_tax)
}

test "paying back any number of nights earns just their credits" (drawn: Motel) {
  var motel = copy drawn
  (motel.rule.refunds, motel.rule.credits_when_paid) = (true, true)
  var book = motel.book()
  nights = motel.account(book).nights
  var earned = nights.filter(it => it.status is :refundable(_) and it.collected == 0)

  oldest_first =
    nights.filter(it => it.refund > 0).sorted_by(it => (it.settled_on(), it.night.date))
  for taxed in oldest_first {
    book.payments.push(Payment {
      on: motel.date(last_offset),
      authority: "State",
      payer: taxed.night.payer,
      kind: :refund,
      amount: taxed.refund,
    })

    if taxed.status is :refundable(_) { earned.push(taxed) }
    expect motel.account(book).filings.sum(it => it.credited) == earned.sum(it => it.full_tax)
  }
}
