import ./authority { Authority }
import ./book { Book, Booking }
import ./helpers/books { anns_book, dees_book, repaid_in_two_parts }
import ./helpers/cashiers { Cashier }
import ./helpers/motels { Motel, last_offset }
import ./helpers/samples {
  account, agreement, ann, april, book_for, booking, day, march, state, town,
}

test "a refund is credited in the period of the threshold night" {
  expect account(book_for(state, [booking("Ann", "4", 22, 56)]), as_of: 60).filings == [
    Filing {
      first_day: day(1),
      last_day: day(31),
      rent: 800,
      taxable_rent: 800,
      charged: 50,
      tax_due: 50,
      collected: 50,
      to_pay: 50,
    },
    Filing {
      first_day: day(32),
      last_day: day(59),
      rent: 1920,
      taxable_rent: -800,
      charged: 100,
      credited: 150,
      tax_due: -50,
      collected: 100,
      refunded: 150,
      carried_forward: 50,
    },
    Filing { first_day: day(60), last_day: day(90), brought_forward: 50, carried_forward: 50 },
  ]
}

test "a broken agreement is filed in the period of check-out" {
  book = book_for(state, [booking("Ann", "4", 22, 32)], [agreement(ann, 22, 99)])
  expect account(book, as_of: 59).filings == [
    Filing { first_day: day(1), last_day: day(31), rent: 800 },
    Filing {
      first_day: day(32),
      last_day: day(59),
      taxable_rent: 800,
      taxable_again: 50,
      tax_due: 50,
      to_pay: 50,
    },
  ]
}

test "quarters and years follow the calendar" {
  new_year: List<Booking> = [booking("Ann", "4", 0, 3)]
  expect account(book_for(town, new_year)).filings
      .map(it => "{it.first_day} {it.last_day} {it.tax_due}")
    == ["2026-10-01 2026-12-31 4.00", "2027-01-01 2027-03-31 8.00", "2027-04-01 2027-06-30 0.00"]
  yearly = Authority { ..town, filing: :yearly }
  expect account(book_for(yearly, new_year)).filings.map(it => it.last_day) == [day(0), day(365)]
  expect account(book_for(town, [])).filings.is_empty()
}

test "a negative return is carried forward until it's used up" {
  var book = anns_book([])
  book.bookings += [
    booking("Bob", "5", march(1), march(11)),
    booking("Cy", "6", april(1), april(26)),
  ]
  filings = account(book).filings
  expect filings.map(it => it.tax_due) == [140, -140, 50, 125]
  expect filings.map(it => it.brought_forward) == [0, 0, 140, 90]
  expect filings.map(it => it.to_pay) == [140, 0, 0, 35]
  expect filings.map(it => it.carried_forward) == [0, 140, 90, 0]
}

test "a refund is shown as paid in its payments' periods, and credited when it fell due" {
  filings = account(repaid_in_two_parts()).filings
  expect filings.map(it => it.refunds_paid) == [0, 100, 50, 0]
  expect filings.map(it => it.credited) == [0, 150, 0, 0]
  expect filings.map(it => it.refunded) == [0, 150, 0, 0]
  expect account(repaid_in_two_parts(), march(4)).filings.map(it => it.refunds_paid) == [0, 100, 0]
}

test "back tax is sent to the authority before the guest has paid it" {
  filings = account(dees_book()).filings
  expect filings.map(it => it.back_tax_paid) == [0, 0, 40, 0]
  expect filings.map(it => it.collected) == [0, 0, 30, 120]
  expect filings.map(it => it.to_pay) == [0, 60, 30, 0]
  expect filings.map(it => it.carried_forward) == [0, 0, 0, 30]
}

fn expect_the_past_to_stand(motel: Motel) {
  book = motel.book()
  at_the_end = motel.account(book)
  for today in 0..last_offset {
    so_far = motel.account(book, today)
    ended = so_far.filings.filter(filing => filing.last_day <= motel.date(today))
    expect ended == at_the_end.filings[..ended.size]
    expect Set.of(so_far.refunds)
      == Set.of(at_the_end.refunds.filter(it => it.due_on <= motel.date(today)))
    expect Set.of(so_far.back_taxes)
      == Set.of(at_the_end.back_taxes.filter(it => it.due_on <= motel.date(today)))
  }
}

test "later nights never change a period that has ended, or a refund that was due" (motel: Motel) {
  expect_the_past_to_stand(motel)
}

test "later nights never change an ended period or a refund, even where rooms tie" (motel: Motel) {
  expect_the_past_to_stand(motel.with_ties())
}

test "later payments never change a period that has ended" (motel: Motel, cashier: Cashier) {
  book = cashier.pay(motel, motel.book())
  at_the_end = motel.account(book)
  for today in 0..last_offset {
    entered = book.payments.filter(payment => payment.on <= motel.date(today))
    so_far = motel.account(Book { ..book, payments: entered }, today)
    expect so_far == motel.account(book, today)

    ended = so_far.filings.filter(filing => filing.last_day <= motel.date(today))
    expect ended == at_the_end.filings[..ended.size]
  }
}
