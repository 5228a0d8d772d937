import ./src/helpers/motels { Motel, Rule, last_offset }
import ./src/helpers/samples {
  account, acme, acme_booking, agreement, ann, book_for, booking, day, state, state_rule,
  state_without_refunds, total_refunds, total_tax, town, with_collected,
}

test "each authority applies its own threshold and its own rule on refunds" {
  never_exempt = Authority { ..town, name: "County", exemption: none }
  book = Book { authorities: [state, town, never_exempt], bookings: [booking("Ann", "4", 1, 41)] }
  expect assess(book, day(29)).accounts.map(it => (total_tax(it), total_refunds(it)))
    == [(145, 0), (40, 0), (116, 0)]
  expect assess(book, day(40)).accounts.map(it => (total_tax(it), total_refunds(it)))
    == [(0, 150), (40, 0), (160, 0)]
}

test "a company's changing occupants qualify only where the rule says so" {
  bookings =
    List.filled_by(5, week => acme_booking("Guest {week}", "4", 1 + week * 7, 8 + week * 7))
  expect total_refunds(account(book_for(state, bookings))) == 150
  expect total_tax(account(book_for(town, bookings))) == 140
}

test "a weekly rent's tax is rounded once a week, however the weeks are booked" {
  weeks = List.filled_by(6, week => booking("Ann", "4", 4 + week * 7, 11 + week * 7, :weekly(350)))
  bookings: List<Booking> = if each(true, false) {
    [booking("Ann", "4", 4, none, :weekly(350))]
  } else {
    weeks
  }

  result = account(book_for(state, bookings))
  expect result.nights[..8].map(it => it.full_tax)
    == [3.13, 3.12, 3.13, 3.12, 3.13, 3.12, 3.13, 3.13]
  expect result.filings[..2].map(it => it.charged) == [87.52, 6.25]
  expect result.refunds.map(it => (it.amount, it.nights, it.due_on)) == [(93.77, 30, day(33))]
}

test "a nightly rent's tax is rounded every night" {
  book = book_for(state, [booking("Ann", "4", 4, none, :nightly(50))])
  expect total_refunds(account(book)) == 93.90
}

test "a total rent's tax is rounded once, so no odd cents are left over to refund" {
  entry = with_collected(booking("Ann", "4", 4, 44, :total(1999.60)), state, 93.73)
  result = account(book_for(state_without_refunds, [entry]))
  expect result.refunds.is_empty()
  expect result.filings[..2].map(it => it.tax_due) == [87.48, 6.25]
}

test "a bill is still rounded once if the rate changes during it" {
  raised = Authority {
    ..state,
    rate_changes: [RateChange { on: day(32), percent: 7.25, per_night: 1 }],
  }

  result = account(book_for(raised, [booking("Ann", "4", 29, 36, :weekly(300))]))
  expect result.nights.map(it => it.tax) == [2.68, 2.68, 2.68, 4.10, 4.11, 4.11, 4.10]
  expect result.filings[..2].map(it => it.tax_due) == [8.04, 16.42]
}

test "tax that was rounded by the week is refunded as it was collected" {
  weeks = List.filled_by(
    4,
    week => with_collected(
      booking("Ann", "4", 1 + week * 7, 8 + week * 7, :weekly(350)),
      state,
      21.88,
    ),
  )

  unpaid = with_collected(booking("Ann", "4", 29, 36), town, 28)
  book = Book { authorities: [state, town], bookings: weeks + [unpaid] }
  expect total_refunds(account(book)) == 87.52
}

test "the extra cents of a desk that rounds another way count as collected on the next night" {
  // This desk took $3.13 for each of 30 nights.
  entry = with_collected(booking("Ann", "4", 4, 44, :weekly(350)), state, 93.90)
  expect total_refunds(account(book_for(state, [entry]))) == 93.90
  expect account(book_for(state_without_refunds, [entry])).refunds
      .map(it => (it.amount, it.first_night))
    == [(0.13, day(34))]
}

test "tax that was wrongly taken after the threshold goes back, but earlier nights' doesn't" {
  (collected, refunded): (Amount, Usd) = each((56, 16), (40, 0))
  entry = with_collected(booking("Ann", "4", 1, 15), town, collected)
  expect total_refunds(account(book_for(town, [entry]))) == refunded
}

test "a resident who moves on the day that she takes a second room stays exempt" {
  resident = Booking {
    ..with_collected(booking("Ann", "4", 1, 21), town, 40),
    room_changes: [RoomChange { on: day(15), room: "9" }],
  }

  // The second room is her old one, or a cheaper one.
  visitor = booking("Ann", each("4", "8"), 15, 17, :nightly(60))
  result = account(book_for(town, [resident, visitor]))
  expect result.nights[10..20].all(taxed => taxed.status == :exempt)
  expect result.nights[20..].map(taxed => taxed.tax) == [3, 3]
  expect result.refunds.is_empty()
}

test "leaving early under an agreement makes its nights taxable again" {
  var book = book_for(state, [booking("Ann", "4", 1, 11)], [agreement(ann, 1, 61)])
  expect total_tax(account(book, as_of: 10)) == 0

  book.bookings[0] = with_collected(book.bookings[0], state, 12.50)
  left = account(book, as_of: 11)
  expect left.nights.all(taxed => taxed.status == :taxable_again(day(11)))
  expect total_tax(left) == 50
  expect left.nights.sum(taxed => taxed.back_tax()) == 37.50
}

test "a company with an agreement for each room is covered for a room that starts a day late" {
  bookings: List<Booking> = [acme_booking("Ann", "1", 1, 61), acme_booking("Bob", "2", 2, 61)]
  signed = agreement(acme, 1, 61)
  expect total_tax(account(book_for(state, bookings, [signed, signed]), as_of: 20)) == 0
}

test "a crew that comes back is covered by the longer agreement, whichever was entered first" {
  bookings: List<Booking> = [
    acme_booking("Ann", "1", 1, 99),
    acme_booking("Bob", "2", 1, 5),
    acme_booking("Bob", "2", 10, 99),
  ]
  short = agreement(acme, 1, 31)
  long = agreement(acme, 1, 99)
  agreements: List<Agreement> = if each(true, false) { [short, long] } else { [long, short] }
  result = account(book_for(state, bookings, agreements), as_of: 20)
  expect result.nights.filter(it => it.night.booking == 2).all(it => it.status == :exempt_for_now)
}

// Acme has had Bob's room since January 1. On February 25 it signs for one room from March 1, and
// Cy arrives on March 2.
fn with_a_late_worker(check_out: Int, earlier: List<Agreement> = []) -> Account {
  bob = acme_booking("Bob", "1", 1, none)
  cy = acme_booking("Cy", "2", 61, check_out)
  signed = Agreement { ..agreement(acme, 60, 105), signed_on: day(56) }
  account(book_for(state_without_refunds, [bob, cy], earlier + [signed]))
}

test "an agreement waits for a late worker, and isn't spent on a room that's already exempt" {
  result = with_a_late_worker(105)
  expect result.nights
    .filter(it => it.night.guest == "Cy")[..30]
    .all(it => it.status == :exempt_as_agreed(day(90)))
  expect result.filings.map(it => it.tax_due) == [150, 0, 0, 0]
}

test "if a late worker leaves before his agreement ends, the company owes his tax" {
  result = with_a_late_worker(71)
  expect result.nights.filter(it => it.night.guest == "Cy").map(it => it.status)
    == List.filled(10, Status.taxable_again(day(71)))
  expect result.back_taxes.map(it => (it.payer, it.amount, it.due_on)) == [(acme, 50, day(71))]
}

test "an agreement renews an exempt room only if that room's last one lasts until it begins" {
  expect with_a_late_worker(105, [agreement(acme, 1, 60)]).filings.map(it => it.tax_due)
    == [0, 0, 150, 0]
  expect with_a_late_worker(105, [agreement(acme, 1, 59)]).filings.map(it => it.tax_due)
    == [0, 0, 0, 0]
}

test "a guest who comes back after a night away is taxed from the start" {
  book = book_for(town, [booking("Ann", "4", 1, 21), booking("Ann", "4", 22, 27)])
  expect total_tax(account(book)) == 60
}

test "each payer gets back the tax that they paid, on the night of the threshold" {
  bookings: List<Booking> = [
    acme_booking("Ann", "4", 1, 11),
    Booking { ..booking("Ann", "4", 11, 16), paid_by: :person("Mom") },
    booking("Ann", "9", 16, 50),
  ]

  expect account(book_for(state, bookings), as_of: 29).refunds.is_empty()
  expect account(book_for(state, bookings)).refunds.map(it => (it.payer, it.due_on, it.amount))
    == [(acme, day(30), 50), (:person("Mom"), day(30), 25), (ann, day(30), 75)]
}

test "a broken agreement's tax is due at check-out" {
  left = account(book_for(state, [booking("Ann", "4", 1, 11)], [agreement(ann, 1, 61)]))
  expect left.refunds.is_empty()
  expect left.back_taxes == [
    Settlement {
      payer: ann,
      due_on: day(11),
      amount: 50,
      nights: 10,
      first_night: day(1),
      last_night: day(10),
    },
  ]
}

test "a refund is credited in the period of the threshold night" {
  expect account(book_for(state, [booking("Ann", "4", 22, 56)]), as_of: 60).filings == [
    Filing {
      first_day: day(1),
      last_day: day(31),
      rent: 800,
      taxable_rent: 800,
      charged: 50,
      tax_due: 50,
      collected: 50,
      to_pay: 50,
    },
    Filing {
      first_day: day(32),
      last_day: day(59),
      rent: 1920,
      taxable_rent: -800,
      charged: 100,
      credited: 150,
      tax_due: -50,
      collected: 100,
      refunded: 150,
      carried_forward: 50,
    },
    Filing { first_day: day(60), last_day: day(90), brought_forward: 50, carried_forward: 50 },
  ]
}

test "a broken agreement is filed in the period of check-out" {
  book = book_for(state, [booking("Ann", "4", 22, 32)], [agreement(ann, 22, 99)])
  expect account(book, as_of: 59).filings == [
    Filing { first_day: day(1), last_day: day(31), rent: 800 },
    Filing {
      first_day: day(32),
      last_day: day(59),
      taxable_rent: 800,
      taxable_again: 50,
      tax_due: 50,
      to_pay: 50,
    },
  ]
}

test "quarters and years follow the calendar" {
  new_year: List<Booking> = [booking("Ann", "4", 0, 3)]
  expect account(book_for(town, new_year)).filings
      .map(it => "{it.first_day} {it.last_day} {it.tax_due}")
    == ["2026-10-01 2026-12-31 4.00", "2027-01-01 2027-03-31 8.00", "2027-04-01 2027-06-30 0.00"]
  yearly = Authority { ..town, filing: :yearly }
  expect account(book_for(yearly, new_year)).filings.map(it => it.last_day) == [day(0), day(365)]
  expect account(book_for(town, [])).filings.is_empty()
}

test "each authority says when a stay crossed its threshold, or how far it has to go" {
  bookings: List<Booking> = [acme_booking("Bob", "4", 6, 99), acme_booking("Ann", "4", 1, 6)]
  expect account(book_for(state, bookings), as_of: 20).stays
      .map(it => (it.holder.name(), it.nights, it.outcome))
    == [("Ann", 5, :fell_short), ("Acme", 20, :nights_to_go(10)), ("Bob", 15, :nights_to_go(15))]
  expect account(book_for(town, bookings), as_of: 20).stays
      .map(it => (it.holder.name(), it.outcome))
    == [("Ann", :fell_short), ("Bob", :crossed(day(15)))]
}

test "a book with a mistake gets no assessment" {
  book = book_for(state, [with_collected(booking("Ann", "4", 1, 8), town, 28)])
  expect account(book) fails Mistake { entry: :booking(0), problem: :unknown_authority("Town") }
}

test "a stay crosses its threshold at either end of the calendar, and on a leap day" {
  check_in = Date.parse(each("0000-01-01", "2028-01-31", "9999-12-02")) else panic("that's a date")
  crossed = check_in.plus_days(29) else panic("that's a date")
  book = Book {
    authorities: [Authority { ..state, filing: each(Frequency.all) }],
    bookings: [Booking { ..booking("Ann", "4", 1, 2), check_in, check_out: none }],
  }

  result = assess(book, crossed).accounts[0]
  expect result.refunds.map(it => (it.due_on, it.amount)) == [(crossed, 150)]
  expect result.filings.last()?.credited == 150
}

test "the largest threshold is never reached" {
  strict = Authority {
    ..state,
    exemption: Exemption { ..state_rule, after_nights: Int.max_value() },
  }

  book = book_for(strict, [booking("Ann", "4", 1, 41)], [agreement(ann, 1, 61)])
  expect total_tax(account(book, as_of: 40)) == 200
}

test "another authority changes nothing" (motel: Motel, other: Rule) {
  book = motel.book()
  both = Book { ..book, authorities: [motel.authority("Town", other)] + book.authorities }
  expect assess(both, motel.date(last_offset)).accounts[1] == motel.account(book)
}
