import ./helpers/books { anns_book, dees_book, repaid_in_two_parts }
import ./helpers/samples { account, april, booking, march }

test "a negative return is carried forward until it's used up" {
  var book = anns_book([])
  book.bookings += [
    booking("Bob", "5", march(1), march(11)),
    booking("Cy", "6", april(1), april(26)),
  ]
  filings = account(book).filings
  expect filings.map(it => it.tax_due) == [140, -140, 50, 125]
  expect filings.map(it => it.brought_forward) == [0, 0, 140, 90]
  expect filings.map(it => it.to_pay) == [140, 0, 0, 35]
  expect filings.map(it => it.carried_forward) == [0, 140, 90, 0]
}

test "a refund is shown as paid in its payments' periods, and credited when it fell due" {
  filings = account(repaid_in_two_parts()).filings
  expect filings.map(it => it.refunds_paid) == [0, 100, 50, 0]
  expect filings.map(it => it.credited) == [0, 150, 0, 0]
  expect filings.map(it => it.refunded) == [0, 150, 0, 0]
  expect account(repaid_in_two_parts(), march(4)).filings.map(it => it.refunds_paid) == [0, 100, 0]
}

test "back tax is sent to the authority before the guest has paid it" {
  filings = account(dees_book()).filings
  expect filings.map(it => it.back_tax_paid) == [0, 0, 40, 0]
  expect filings.map(it => it.collected) == [0, 0, 30, 120]
  expect filings.map(it => it.to_pay) == [0, 60, 30, 0]
  expect filings.map(it => it.carried_forward) == [0, 0, 0, 30]
}
