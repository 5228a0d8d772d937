import ./helpers/motels { Motel, Offset }
import ./money { Amount }

test "refunds stay within what was collected, on any day" (motel: Motel, later: Offset) {
  book = motel.book()
  result = motel.account(book, later)
  expect result.refunds.sum(refund => refund.amount)
    == result.filings.sum(filing => filing.refunded)
  for index, booking in book.bookings {
    nights = result.nights.filter(taxed => taxed.night.booking == index)
    charged = nights.filter(taxed => taxed.status.was_charged()).sum(taxed => taxed.full_tax)
    expect nights.sum(taxed => taxed.refund) <= (booking.tax_collected?.get("State") else charged)
  }
}

test "entering just the tax that was charged changes nothing" (motel: Motel, later: Offset) {
  var blank = motel.book()
  for edit booking in blank.bookings { booking.tax_collected = none }

  charged = motel.account(blank).nights.filter(taxed => taxed.status.was_charged())
  var entered = copy blank
  for index, edit booking in entered.bookings {
    total: Amount =
      charged.filter(taxed => taxed.night.booking == index).sum(taxed => taxed.full_tax)
    booking.tax_collected = Map.of_pairs([("State", total)])
  }

  expect motel.account(entered) == motel.account(blank)
  expect motel.account(entered, later) == motel.account(blank, later)
}
