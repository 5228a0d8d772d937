import ./book { Book }
import ./helpers/books { anns_book, dees_book, repaid_in_two_parts }
import ./helpers/cashiers { Cashier }
import ./helpers/motels { Motel, last_offset }
import ./helpers/samples { account, april, booking, march }

test "a negative return is carried forward until it's used up" {
  var book = anns_book([])
  book.bookings += [
    booking("Bob", "5", march(1), march(11)),
    booking("Cy", "6", april(1), april(26)),
  ]
  filings = account(book).filings
  expect filings.map(it => it.tax_due) == [140, -140, 50, 125]
  expect filings.map(it => it.brought_forward) == [0, 0, 140, 90]
  expect filings.map(it => it.to_pay) == [140, 0, 0, 35]
  expect filings.map(it => it.carried_forward) == [0, 140, 90, 0]
}

test "a refund is shown as paid in its payments' periods, and credited when it fell due" {
  filings = account(repaid_in_two_parts()).filings
  expect filings.map(it => it.refunds_paid) == [0, 100, 50, 0]
  expect filings.map(it => it.credited) == [0, 150, 0, 0]
  expect filings.map(it => it.refunded) == [0, 150, 0, 0]
  expect account(repaid_in_two_parts(), march(4)).filings.map(it => it.refunds_paid) == [0, 100, 0]
}

test "back tax is sent to the authority before the guest has paid it" {
  filings = account(dees_book()).filings
  expect filings.map(it => it.back_tax_paid) == [0, 0, 40, 0]
  expect filings.map(it => it.collected) == [0, 0, 30, 120]
  expect filings.map(it => it.to_pay) == [0, 60, 30, 0]
  expect filings.map(it => it.carried_forward) == [0, 0, 0, 30]
}

fn expect_the_past_to_stand(motel: Motel) {
  book = motel.book()
  at_the_end = motel.account(book)
  for today in 0..last_offset {
    so_far = motel.account(book, today)
    ended = so_far.filings.filter(filing => filing.last_day <= motel.date(today))
    expect ended == at_the_end.filings[..ended.size]
    expect Set.of(so_far.refunds)
      == Set.of(at_the_end.refunds.filter(it => it.due_on <= motel.date(today)))
    expect Set.of(so_far.back_taxes)
      == Set.of(at_the_end.back_taxes.filter(it => it.due_on <= motel.date(today)))
  }
}

test "later nights never change a period that has ended, or a refund that was due" (motel: Motel) {
  expect_the_past_to_stand(motel)
}

test "later nights never change an ended period or a refund, even where rooms tie" (motel: Motel) {
  expect_the_past_to_stand(motel.with_ties())
}

test "later payments never change a period that has ended" (motel: Motel, cashier: Cashier) {
  book = cashier.pay(motel, motel.book())
  at_the_end = motel.account(book)
  for today in 0..last_offset {
    entered = book.payments.filter(payment => payment.on <= motel.date(today))
    so_far = motel.account(Book { ..book, payments: entered }, today)
    expect so_far == motel.account(book, today)

    ended = so_far.filings.filter(filing => filing.last_day <= motel.date(today))
    expect ended == at_the_end.filings[..ended.size]
  }
}
