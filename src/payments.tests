import ./helpers/books { anns_book, dees_book, repaid_in_two_parts }
import ./helpers/cashiers { Cashier }
import ./helpers/motels { Motel }
import ./helpers/samples { account, ann, april, february, march, refund, verdict }

test "a line is paid in parts, and a payment counts from its date" {
  (as_of, paid) = each(
    (february(2), "100.00"),
    (february(28), "100.00"),
    (march(4), "100.00"),
    (march(5), "150.00"),
    (april(30), "150.00"),
  )
  expect account(repaid_in_two_parts(), as_of).refunds.map(it => (it.payer, it.amount, "{it.paid}"))
    == [(ann, 150, paid)]
}

test "back tax that's paid settles no refund" {
  result = account(dees_book())
  expect result.back_taxes.map(it => (it.amount, it.paid)) == [(60, 40)]
  expect result.refunds.map(it => (it.amount, it.paid)) == [(150, 0)]
}

test "payments of one day are taken in the book's order" {
  expect verdict(anns_book([refund(ann, march(5), 140), refund(ann, march(5), 20)]))
    == "payments[1]: amount is more than the 10.00 that was still owed on 2027-03-05"
}

test "a payment that's entered twice counts twice" {
  paid = refund(ann, february(2), 50)
  expect account(anns_book([paid, paid])).refunds.map(it => it.paid) == [100]
}

test "payments change no night, nor Collected or Refunded" (motel: Motel, cashier: Cashier) {
  unpaid = motel.account(motel.book())
  paid = motel.account(cashier.pay(motel, motel.book()))
  expect paid.nights == unpaid.nights
  expect paid.filings.map(it => (it.collected, it.refunded))
    == unpaid.filings.map(it => (it.collected, it.refunded))
}
