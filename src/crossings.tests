import ./book { Booking }
import ./helpers/samples { account, acme_booking, book_for, booking, day, state, town }

test "each authority says when a stay crossed its threshold, or how far it has to go" {
  bookings: List<Booking> = [acme_booking("Bob", "4", 6, 99), acme_booking("Ann", "4", 1, 6)]
  expect account(book_for(state, bookings), as_of: 20).stays
      .map(it => (it.holder.name(), it.nights, it.outcome))
    == [("Ann", 5, :fell_short), ("Acme", 20, :nights_to_go(10)), ("Bob", 15, :nights_to_go(15))]
  expect account(book_for(town, bookings), as_of: 20).stays
      .map(it => (it.holder.name(), it.outcome))
    == [("Ann", :fell_short), ("Bob", :crossed(day(15)))]
}

test "guests who first arrive on one day are listed by rent, and then in the book's order" {
  bookings = [
    booking("Ann", "1", 1, 3),
    booking("Bob", "2", 1, 3, :nightly(60)),
    booking("Cy", "3", 1, 3),
  ]

  expect account(book_for(state, bookings)).stays.map(it => it.holder.name())
    == ["Bob", "Ann", "Cy"]
}
