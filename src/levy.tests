import ./book { Book }
import ./helpers/motels { Motel, Offset }
import ./helpers/samples {
  account, book_for, booking, day, state, state_without_refunds, total_refunds, town,
  with_collected,
}
import ./money { Amount }

test "tax that was rounded by the week is refunded as it was collected" {
  weeks = List.filled_by(
    4,
    week => with_collected(
      booking("Ann", "4", 1 + week * 7, 8 + week * 7, :weekly(350)),
      state,
      21.88,
    ),
  )

  unpaid = with_collected(booking("Ann", "4", 29, 36), town, 28)
  book = Book { authorities: [state, town], bookings: weeks + [unpaid] }
  expect total_refunds(account(book)) == 87.52
}

test "the extra cents of a desk that rounds another way count as collected on the next night" {
  // This desk took $3.13 for each of 30 nights.
  entry = with_collected(booking("Ann", "4", 4, 44, :weekly(350)), state, 93.90)
  expect total_refunds(account(book_for(state, [entry]))) == 93.90
  expect account(book_for(state_without_refunds, [entry])).refunds
      .map(it => (it.amount, it.first_night))
    == [(0.13, day(34))]
}

test "tax that was wrongly taken after the threshold goes back, but earlier nights' doesn't" {
  (collected, refunded): (Amount, Usd) = each((56, 16), (40, 0))
  entry = with_collected(booking("Ann", "4", 1, 15), town, collected)
  expect total_refunds(account(book_for(town, [entry]))) == refunded
}

test "refunds stay within what was collected, on any day" (motel: Motel, later: Offset) {
  book = motel.book()
  result = motel.account(book, later)
  expect result.refunds.sum(refund => refund.amount)
    == result.filings.sum(filing => filing.refunded)
  for index, booking in book.bookings {
    nights = result.nights.filter(taxed => taxed.night.booking == index)
    charged = nights.filter(taxed => taxed.status.was_charged()).sum(taxed => taxed.full_tax)
    expect nights.sum(taxed => taxed.refund) <= (booking.tax_collected?.get("State") else charged)
  }
}

test "entering just the tax that was charged changes nothing" (motel: Motel, later: Offset) {
  var blank = motel.book()
  for edit booking in blank.bookings { booking.tax_collected = none }

  charged = motel.account(blank).nights.filter(taxed => taxed.status.was_charged())
  var entered = copy blank
  for index, edit booking in entered.bookings {
    total: Amount =
      charged.filter(taxed => taxed.night.booking == index).sum(taxed => taxed.full_tax)
    booking.tax_collected = Map.of_pairs([("State", total)])
  }

  expect motel.account(entered) == motel.account(blank)
  expect motel.account(entered, later) == motel.account(blank, later)
}
