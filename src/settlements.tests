import ./book { Booking }
import ./helpers/samples {
  account, acme, acme_booking, agreement, ann, book_for, booking, day, state,
}

test "each payer gets back the tax that they paid, on the night of the threshold" {
  bookings: List<Booking> = [
    acme_booking("Ann", "4", 1, 11),
    Booking { ..booking("Ann", "4", 11, 16), paid_by: :person("Mom") },
    booking("Ann", "9", 16, 50),
  ]

  expect account(book_for(state, bookings), as_of: 29).refunds.is_empty()
  expect account(book_for(state, bookings)).refunds.map(it => (it.payer, it.due_on, it.amount))
    == [(acme, day(30), 50), (:person("Mom"), day(30), 25), (ann, day(30), 75)]
}

test "a broken agreement's tax is due at check-out" {
  left = account(book_for(state, [booking("Ann", "4", 1, 11)], [agreement(ann, 1, 61)]))
  expect left.refunds.is_empty()
  expect left.back_taxes == [
    Settlement {
      payer: ann,
      due_on: day(11),
      amount: 50,
      nights: 10,
      first_night: day(1),
      last_night: day(10),
    },
  ]
}
