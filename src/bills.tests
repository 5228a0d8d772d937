import ./authority { RateChange }
import ./book { Booking }
import ./helpers/samples {
  account, book_for, booking, day, state, state_without_refunds, total_refunds, with_collected,
}

test "a weekly rent's tax is rounded once a week, however the weeks are booked" {
  weeks = List.filled_by(6, week => booking("Ann", "4", 4 + week * 7, 11 + week * 7, :weekly(350)))
  bookings: List<Booking> = if each(true, false) {
    [booking("Ann", "4", 4, none, :weekly(350))]
  } else {
    weeks
  }

  result = account(book_for(state, bookings))
  expect result.nights[..8].map(it => it.full_tax)
    == [3.13, 3.12, 3.13, 3.12, 3.13, 3.12, 3.13, 3.13]
  expect result.filings[..2].map(it => it.charged) == [87.52, 6.25]
  expect result.refunds.map(it => (it.amount, it.nights, it.due_on)) == [(93.77, 30, day(33))]
}

test "a nightly rent's tax is rounded every night" {
  book = book_for(state, [booking("Ann", "4", 4, none, :nightly(50))])
  expect total_refunds(account(book)) == 93.90
}

test "a total rent's tax is rounded once, so no odd cents are left over to refund" {
  entry = with_collected(booking("Ann", "4", 4, 44, :total(1999.60)), state, 93.73)
  result = account(book_for(state_without_refunds, [entry]))
  expect result.refunds.is_empty()
  expect result.filings[..2].map(it => it.tax_due) == [87.48, 6.25]
}

test "a bill is still rounded once if the rate changes during it" {
  raised = Authority {
    ..state,
    rate_changes: [RateChange { on: day(32), percent: 7.25, per_night: 1 }],
  }

  result = account(book_for(raised, [booking("Ann", "4", 29, 36, :weekly(300))]))
  expect result.nights.map(it => it.tax) == [2.68, 2.68, 2.68, 4.10, 4.11, 4.11, 4.10]
  expect result.filings[..2].map(it => it.tax_due) == [8.04, 16.42]
}
