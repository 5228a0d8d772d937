import time { Date }
import ./book { Book }
import ./helpers/books { dees_first_week }
import ./helpers/motels { Motel, Offset }
import ./helpers/samples {
  account, april, book_for, booking, day, february, state, state_without_refunds, total_refunds,
  town, with_collected,
}
import ./money { Amount }

test "tax that was rounded by the week is refunded as it was collected" {
  weeks = List.filled_by(
    4,
    week => with_collected(
      booking("Ann", "4", 1 + week * 7, 8 + week * 7, :weekly(350)),
      state,
      21.88,
    ),
  )

  unpaid = with_collected(booking("Ann", "4", 29, 36), town, 28)
  book = Book { authorities: [state, town], bookings: weeks + [unpaid] }
  expect total_refunds(account(book)) == 87.52
}

test "the extra cents of a desk that rounds another way count as collected on the next night" {
  // This desk took $3.13 for each of 30 nights.
  entry = with_collected(booking("Ann", "4", 4, 44, :weekly(350)), state, 93.90)
  expect total_refunds(account(book_for(state, [entry]))) == 93.90
  expect account(book_for(state_without_refunds, [entry])).refunds
      .map(it => (it.amount, it.first_night))
    == [(0.13, day(34))]
}

test "tax that was wrongly taken after the threshold goes back, but earlier nights' doesn't" {
  (collected, refunded): (Amount, Usd) = each((56, 16), (40, 0))
  entry = with_collected(booking("Ann", "4", 1, 15), town, collected)
  expect total_refunds(account(book_for(town, [entry]))) == refunded
}

fn back_tax_with_collected(first: Amount, second: Amount) -> List<(Usd, Date)> {
  var book = dees_first_week()
  book.bookings[0] = with_collected(book.bookings[0], state, first)
  book.bookings.push(with_collected(booking("Dee", "7", 11, 16), state, second))
  account(book).back_taxes.map(it => (it.amount, it.due_on))
}

test "the tax collected on one booking pays no back tax on another" {
  expect back_tax_with_collected(0, 60) == [(35, day(16))]
  expect back_tax_with_collected(35, 25).is_empty()
}

fn sixty_nights(collected: Amount) -> Book {
  book_for(state, [with_collected(booking("Ann", "4", 4, 64), state, collected)])
}

test "prepaid tax falls due for refund night by night" {
  (as_of, owed): (Int, Usd) = each((february(2), 150), (february(3), 155), (april(30), 300))
  expect account(sixty_nights(300), as_of).refunds_owed.map(it => it.amount) == [owed]
  expect account(sixty_nights(300)).refunds.size == 31
}

test "a tax_collected that isn't kept up cuts the refund, but not the credit" {
  result = account(sixty_nights(35))
  expect result.refunds_owed.map(it => it.amount) == [35]
  expect result.filings.map(it => it.credited) == [0, 150, 0, 0]
}

test "refunds stay within what was collected, on any day" (motel: Motel, later: Offset) {
  book = motel.book()
  result = motel.account(book, later)
  expect result.refunds.sum(refund => refund.amount)
    == result.filings.sum(filing => filing.refunded)
  for index, booking in book.bookings {
    nights = result.nights.filter(taxed => taxed.night.booking == index)
    charged = nights.filter(taxed => taxed.status.was_charged()).sum(taxed => taxed.full_tax)
    expect nights.sum(taxed => taxed.refund) <= (booking.tax_collected?.get("State") else charged)
  }
}

test "entering just the tax that was charged changes nothing" (motel: Motel, later: Offset) {
  var blank = motel.book()
  for edit booking in blank.bookings { booking.tax_collected = none }

  charged = motel.account(blank).nights.filter(taxed => taxed.status.was_charged())
  var entered = copy blank
  for index, edit booking in entered.bookings {
    total: Amount =
      charged.filter(taxed => taxed.night.booking == index).sum(taxed => taxed.full_tax)
    booking.tax_collected = Map.of_pairs([("State", total)])
  }

  expect motel.account(entered) == motel.account(blank)
  expect motel.account(entered, later) == motel.account(blank, later)
}
