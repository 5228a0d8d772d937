// Examples of payments, through the whole library. A night's state tax is $5.
import ../lodging_tax { assess }
import ./authority { Authority, Exemption }
import ./book { Book, Booking }
import ./helpers/samples {
  account, agreement, ann, april, back_tax, book_for, booking, day, dee, february, march, refund,
  state, verdict, with_collected,
}
import ./ledger { Balance }
import ./money { Amount, Coin }
import ./till { RefundBalance }

// Has the state's rule, and takes $3.20 on a night at $80.
const city = Authority { ..state, name: "City", percent: 4 }

// $150 falls due to Ann on February 2.
fn anns_book(payments: List<Payment>) -> Book {
  book_for(state, [booking("Ann", "4", 4, none)], payments: payments)
}

fn repaid_in_two_parts() -> Book {
  anns_book([refund(:person(" a nn"), march(5), 50), refund(ann, february(2), 100)])
}

// The desk went on taking Ann's tax, so $5 more falls due on each of February 3 to 7.
fn overcharged(payments: List<Payment>) -> Book {
  overtaxed = with_collected(booking("Ann", "4", 4, february(8)), state, 175)
  book_for(state, [overtaxed], payments: payments)
}

// Dee owes $60 from February 6, and pays $40 of it. Then $150 falls due to her on April 24.
fn dees_book() -> Book {
  Book {
    authorities: [state],
    bookings: [booking("Dee", "7", 25, february(6)), booking("Dee", "7", march(26), none)],
    agreements: [agreement(dee, 25, march(25))],
    payments: [back_tax(dee, march(3), 40)],
  }
}

test "a line is paid in parts, and a payment counts from its date" {
  (as_of, paid) = each(
    (february(2), "100.00"),
    (february(28), "100.00"),
    (march(4), "100.00"),
    (march(5), "150.00"),
    (april(30), "150.00"),
  )
  expect account(repaid_in_two_parts(), as_of).refunds.map(it => (it.payer, it.amount, "{it.paid}"))
    == [(ann, 150, paid)]
}

test "a payment settles several lines, oldest first" {
  expect account(overcharged([refund(ann, february(8), 157)])).refunds
      .map(it => (it.amount, it.paid))
    == [(150, 150), (5, 5), (5, 2), (5, 0), (5, 0), (5, 0)]
}

test "back tax that's paid settles no refund" {
  result = account(dees_book())
  expect result.back_taxes.map(it => (it.amount, it.paid)) == [(60, 40)]
  expect result.refunds.map(it => (it.amount, it.paid)) == [(150, 0)]
}

test "a payment of a cent too much is refused, once it counts" {
  var book = repaid_in_two_parts()
  book.payments[0].amount = 50.01
  expect verdict(book, each(march(5), april(30)))
    == "payments[0]: amount is more than the 50.00 that was still owed on 2027-03-05"
  expect verdict(book, march(4)) == "ok"
}

test "a payment is refused before its line is due, and even before the first period" {
  on = each(february(1), -400)
  expect verdict(anns_book([refund(ann, on, 150)]))
    == "payments[0]: amount is more than the 0.00 that was still owed on {day(on)}"
}

test "a payment of zero, or with a wrong authority or payer, is refused even before it counts" {
  in_june = refund(ann, 152, 150)
  expect verdict(anns_book([Payment { ..in_june, amount: 0 }]))
    == "payments[0]: amount must be more than zero"
  expect verdict(anns_book([Payment { ..in_june, authority: "County" }]))
    == "payments[0]: County isn't an authority"
  expect verdict(anns_book([Payment { ..in_june, payer: :company("Ann") }]))
    == "payments[0]: no booking was paid by the company Ann"
}

test "payments of one day are taken in the book's order" {
  expect verdict(anns_book([refund(ann, march(5), 140), refund(ann, march(5), 20)]))
    == "payments[1]: amount is more than the 10.00 that was still owed on 2027-03-05"
}

test "the first payment that's too large is named, whatever its authority and kind" {
  for_state = refund(ann, march(5), 151)
  for_city = Payment { ..for_state, authority: "City" }
  book = Book { ..anns_book([for_city, for_state]), authorities: [state, city] }
  expect verdict(book)
    == "payments[0]: amount is more than the 96.00 that was still owed on 2027-03-05"
  expect verdict(anns_book([for_state, back_tax(ann, march(4), 1)]))
    == "payments[1]: amount is more than the 0.00 that was still owed on 2027-03-04"
}

test "back tax that's in tax_collected can't be paid again" {
  var book = dees_book()
  book.bookings[0].tax_collected = Map.of_pairs([("State", 40)])
  expect verdict(book)
    == "payments[0]: amount is more than the 20.00 that was still owed on 2027-03-03"
}

fn balance(payer: Party, amount: Usd, since: Int) -> RefundBalance {
  RefundBalance { since: day(since), payer, amount, cash: amount }
}

test "with no payments, all of a refund is owed" {
  result = account(anns_book([]))
  expect result.refunds_owed == [balance(ann, 150, february(2))]
  expect result.back_taxes_owed.is_empty()
}

test "a payment lowers what's owed for its own authority alone" {
  book = Book { ..repaid_in_two_parts(), authorities: [state, city] }
  expect assess(book, day(february(28))).accounts.map(it => it.refunds_owed)
    == [[balance(ann, 50, february(2))], [balance(ann, 96, february(2))]]
  expect assess(book, day(april(30))).accounts.map(it => it.refunds_owed)
    == [[], [balance(ann, 96, february(2))]]
}

test "a payer has one balance, which dates from the oldest line that isn't paid in full" {
  expect account(overcharged([])).refunds_owed == [balance(ann, 175, february(2))]
  expect account(overcharged([refund(ann, february(8), 157)])).refunds_owed
    == [balance(ann, 18, february(4))]
}

test "a guest may owe and be owed at once" {
  result = account(dees_book())
  expect result.refunds_owed == [balance(dee, 150, april(24))]
  expect result.back_taxes_owed == [Balance { since: day(february(6)), payer: dee, amount: 20 }]
}

test "balances are in the order of their lines" {
  var book = anns_book([refund(:company("Acme Inc"), february(10), 20)])
  book.bookings.push(Booking { ..booking("Bob", "5", 1, none), paid_by: :company("Acme, Inc.") })
  expect account(book).refunds_owed
    == [balance(:company("Acme, Inc."), 130, 30), balance(ann, 150, february(2))]
}

test "a line that's paid in full doesn't keep its payer's place" {
  var book = overcharged([refund(ann, february(8), 157)])
  book.bookings.push(booking("Dee", "7", 5, none))
  expect account(book).refunds_owed
    == [balance(dee, 150, february(3)), balance(ann, 18, february(4))]
}

test "a person and a company with one name are paid separately" {
  var book = anns_book([refund(:company("Ann"), february(2), 150)])
  book.bookings.push(Booking { ..booking("Bob", "5", 4, none), paid_by: :company("Ann") })
  expect account(book).refunds_owed == [balance(ann, 150, february(2))]
}

test "a negative return is carried forward until it's used up" {
  var book = anns_book([])
  book.bookings += [
    booking("Bob", "5", march(1), march(11)),
    booking("Cy", "6", april(1), april(26)),
  ]
  filings = account(book).filings
  expect filings.map(it => it.tax_due) == [140, -140, 50, 125]
  expect filings.map(it => it.brought_forward) == [0, 0, 140, 90]
  expect filings.map(it => it.to_pay) == [140, 0, 0, 35]
  expect filings.map(it => it.carried_forward) == [0, 140, 90, 0]
}

test "a refund is shown as paid in its payments' periods, and credited when it fell due" {
  filings = account(repaid_in_two_parts()).filings
  expect filings.map(it => it.refunds_paid) == [0, 100, 50, 0]
  expect filings.map(it => it.credited) == [0, 150, 0, 0]
  expect filings.map(it => it.refunded) == [0, 150, 0, 0]
  expect account(repaid_in_two_parts(), march(4)).filings.map(it => it.refunds_paid) == [0, 100, 0]
}

test "back tax is sent to the authority before the guest has paid it" {
  filings = account(dees_book()).filings
  expect filings.map(it => it.back_tax_paid) == [0, 0, 40, 0]
  expect filings.map(it => it.collected) == [0, 0, 30, 120]
  expect filings.map(it => it.to_pay) == [0, 60, 30, 0]
  expect filings.map(it => it.carried_forward) == [0, 0, 0, 30]
}

fn crediting_when_paid(book: Book) -> Book {
  rule = state.exemption else panic("the state has a rule")
  strict = Authority { ..state, exemption: Exemption { ..rule, credits_when_paid: true } }
  Book { ..book, authorities: [strict] }
}

test "each night's credit waits until its refund is paid in full" {
  filings = account(crediting_when_paid(repaid_in_two_parts())).filings
  expect filings.map(it => it.credited) == [0, 100, 50, 0]
  expect filings.map(it => it.taxable_rent) == [2240, -1440, -800, 0]
  expect filings.map(it => it.tax_due) == [140, -90, -50, 0]
  expect filings.map(it => it.to_pay) == [140, 0, 0, 0]
  expect filings.map(it => it.carried_forward) == [0, 90, 140, 140]
  expect filings.map(it => it.refunded) == [0, 150, 0, 0]
}

test "part of a line earns the credits of the nights that it settles" {
  (paid, credit): (Amount, Usd) = each((100, 100), (149.99, 145))
  book = crediting_when_paid(anns_book([refund(ann, february(2), paid)]))
  expect account(book).filings.map(it => (it.credited, it.carried_forward))
    == [(0, 0), (credit, credit - 10), (0, credit - 10), (0, credit - 10)]
}

test "the nights on which nothing was collected are credited at once" {
  var book = crediting_when_paid(anns_book([refund(ann, march(5), 102)]))
  book.bookings[0].tax_collected = Map.of_pairs([("State", 102)])
  filings = account(book).filings
  expect filings.map(it => it.credited) == [0, 45, 105, 0]
  expect filings.map(it => it.tax_due) == [140, -35, -105, 0]
  expect filings.map(it => it.carried_forward) == [0, 35, 140, 140]
}

test "a credit doesn't wait for the payer's later lines" {
  book = crediting_when_paid(overcharged([refund(ann, march(1), 150), refund(ann, april(1), 25)]))
  expect account(book).filings.map(it => it.credited) == [0, 0, 150, 0]
}

test "where credits wait, a payment before the first period is refused" {
  expect verdict(crediting_when_paid(anns_book([refund(ann, 0, 150)])))
    == "payments[0]: amount is more than the 0.00 that was still owed on 2026-12-31"
}

// All that was `collected` falls due to Ann on February 2.
fn till_book(collected: Amount, smallest_coin: Coin?) -> Book {
  entry = with_collected(booking("Ann", "4", 4, none), state, collected)
  Book { ..book_for(state, [entry]), smallest_coin }
}

fn amounts_and_cash(book: Book) -> List<(Usd, Usd)> {
  account(book).refunds_owed.map(row => (row.amount, row.cash))
}

fn cash_for(collected: Amount, smallest_coin: Coin) -> Usd {
  [row] = account(till_book(collected, smallest_coin)).refunds_owed else panic("Ann has one row")
  expect (row.since, row.payer, row.amount) == (day(february(2)), ann, collected)
  row.cash
}

test cash_for {
  71.87, 0.05  => 71.85
  71.86, 0.05  => 71.85
  71.85, 0.05  => 71.85
  71.81, 0.05  => 71.80
  102.37, 0.25 => 102.25
  102.35, 0.10 => 102.30
  102.50, 1.00 => 102.00
  102.37, 0.01 => 102.37
}

test "cash isn't rounded up to a nearer coin, since that much couldn't be paid" {
  expect cash_for(each(71.88, 71.89), 0.05) == 71.85
  expect cash_for(0.99, 1.00) == 0
  expect verdict(Book { ..till_book(71.89, 0.05), payments: [refund(ann, february(3), 71.90)] })
    == "payments[0]: amount is more than the 71.89 that was still owed on 2027-02-03"
}

test "with no smallest coin, cash is the whole amount" {
  expect amounts_and_cash(till_book(71.87, none)) == [(71.87, 71.87)]
}

test "the cents that the till can't pay stay owed, and may be paid in another way" {
  var book = till_book(71.87, 0.05)
  book.payments.push(refund(ann, february(3), 71.85))
  expect amounts_and_cash(book) == [(0.02, 0)]
  book.payments.push(refund(ann, february(9), 0.02))
  expect amounts_and_cash(book).is_empty()
}

test "a row's cash is rounded once, and not line by line" {
  var book = till_book(175.35, 0.05)
  book.bookings[0].rent = :nightly(80.16)
  book.bookings[0].check_out = day(february(8))
  expect account(book).refunds.map(line => line.amount) == [150.30, 5.01, 5.01, 5.01, 5.01, 5.01]
  expect amounts_and_cash(book) == [(175.35, 175.35)]
}

test "each authority's cash is rounded by itself" {
  var book = Book { ..anns_book([]), authorities: [state, city], smallest_coin: 0.05 }
  book.bookings[0].tax_collected = Map.of_pairs([("State", 102.01), ("City", 60.06)])
  expect assess(book, day(april(30))).accounts.map(it => it.refunds_owed.map(row => row.cash))
    == [[102.00], [60.05]]
}

test "the cents that the till can't pay hold back just one night's credit" {
  var book = crediting_when_paid(till_book(149.97, 0.05))
  book.payments.push(refund(ann, february(3), 149.95))
  expect account(book).filings[1..].map(it => (it.credited, it.taxable_rent))
    == [(145, -2160), (0, 0), (0, 0)]
  expect amounts_and_cash(book) == [(0.02, 0)]

  book.payments.push(refund(ann, march(9), 0.02))
  expect account(book).filings[1..].map(it => (it.credited, it.taxable_rent))
    == [(145, -2160), (5, -80), (0, 0)]
}

test "part of a night's refund earns no credit" {
  var book = crediting_when_paid(till_book(149.97, 0.05))
  book.payments = [refund(ann, february(3), 4.99), refund(ann, march(9), 7.01)]
  expect account(book).filings.map(it => it.credited) == [0, 0, 10, 0]
}

test "a line's nights are settled oldest first, and one date's in the book's order" {
  var book = crediting_when_paid(anns_book([refund(ann, february(3), 20)]))
  book.bookings.push(booking("Ann", "1", 4, none, :nightly(160)))
  expect account(book).filings[1].credited == 20
  book.bookings.reverse()
  expect account(book).filings[1].credited == 15
}

test "a credit doesn't wait for tax that was wrongly taken on its line's later nights" {
  var book = crediting_when_paid(overcharged([refund(ann, february(3), 50)]))
  book.agreements.push(agreement(ann, 14, march(1)))
  expect account(book).filings.map(it => it.credited) == [0, 50, 0, 0]
}
