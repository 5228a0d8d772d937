import ./src/helpers/motels { Motel, Rule, last_offset }
import ./src/helpers/samples {
  account, agreement, ann, book_for, booking, day, state, state_rule, total_refunds, total_tax,
  town, with_collected,
}

test "each authority applies its own threshold and its own rule on refunds" {
  never_exempt = Authority { ..town, name: "County", exemption: none }
  book = Book { authorities: [state, town, never_exempt], bookings: [booking("Ann", "4", 1, 41)] }
  expect assess(book, day(29)).accounts.map(it => (total_tax(it), total_refunds(it)))
    == [(145, 0), (40, 0), (116, 0)]
  expect assess(book, day(40)).accounts.map(it => (total_tax(it), total_refunds(it)))
    == [(0, 150), (40, 0), (160, 0)]
}

test "a book with a mistake gets no assessment" {
  book = book_for(state, [with_collected(booking("Ann", "4", 1, 8), town, 28)])
  expect account(book) fails Mistake { entry: :booking(0), problem: :unknown_authority("Town") }
}

test "a stay crosses its threshold at either end of the calendar, and on a leap day" {
  check_in = Date.parse(each("0000-01-01", "2028-01-31", "9999-12-02")) else panic("that's a date")
  crossed = check_in.plus_days(29) else panic("that's a date")
  book = Book {
    authorities: [Authority { ..state, filing: each(Frequency.all) }],
    bookings: [Booking { ..booking("Ann", "4", 1, 2), check_in, check_out: none }],
  }

  result = assess(book, crossed).accounts[0]
  expect result.refunds.map(it => (it.due_on, it.amount)) == [(crossed, 150)]
  expect result.filings.last()?.credited == 150
}

test "the largest threshold is never reached" {
  strict = Authority {
    ..state,
    exemption: Exemption { ..state_rule, after_nights: Int.max_value() },
  }

  book = book_for(strict, [booking("Ann", "4", 1, 41)], [agreement(ann, 1, 61)])
  expect total_tax(account(book, as_of: 40)) == 200
}

test "another authority changes nothing" (motel: Motel, other: Rule) {
  book = motel.book()
  both = Book { ..book, authorities: [motel.authority("Town", other)] + book.authorities }
  expect assess(both, motel.date(last_offset)).accounts[1] == motel.account(book)
}
