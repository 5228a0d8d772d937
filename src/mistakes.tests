import ./authority { RateChange }
import ./book { RoomChange }
import ./helpers/books { anns_book }
import ./helpers/samples {
  acme, acme_booking, agreement, ann, book_for, booking, day, refund, state, verdict,
}
import ./money { Amount }

// The mistake that `check` finds, or else "ok". It doesn't look for payments that are too large.
fn checked(book: Book) -> Text {
  check(book) catch mistake { return "{mistake}" }
  "ok"
}

fn week_with_moves(days: [Int]) -> Booking {
  room_changes = days.map(number => RoomChange { on: day(number), room: "5" })
  Booking { ..booking("Ann", "4", 1, 8), room_changes }
}

test "mistakes in authorities" {
  change = RateChange { on: day(5), percent: 7 }
  expect checked(Book { authorities: [state, state], bookings: [] })
    == "authorities[1]: another authority is named State"
  expect checked(book_for(Authority { ..state, rate_changes: [change, change] }, []))
    == "authorities[0]: there are two changes on 2027-01-05"
}

type Day = Int where 1 <= it <= 7
type Cents = Int where 0 <= it <= 2

test "a flat tax lasts until another is written, or else the book is refused" (
  first: Cents,
  changes: Map<Day, Cents?>,
) {
  rate_changes = changes.map((on, cents) => RateChange {
    on: day(on),
    percent: 7,
    per_night: cents.map(it => Amount(Usd.units(it))),
  })

  authority = Authority { ..state, per_night: Usd.units(first), rate_changes }
  answer = checked(book_for(authority, []))
  var written = first
  for today in 1..=7 {
    if changes.get(today) is some(some(cents)) { written = cents }
    if authority.rate_on(day(today)).per_night != Usd.units(written) {
      expect answer.starts_with("authorities[0]: the rate change on {day(today)} needs per_night")
      return
    }
  }

  expect answer == "ok"
}

test "mistakes in bookings" {
  week = booking("Ann", "4", 1, 8)
  expect checked(book_for(state, [week, booking("Bob", "5", 8, 8)]))
    == "bookings[1]: check_out must be after check_in"
  expect checked(book_for(state, [Booking { ..week, guest: none, paid_by: :person("Mom") }]))
    == "bookings[0]: a room needs a guest, unless a company paid for it"
  expect checked(book_for(state, [Booking { ..week, guest: none, paid_by: acme }])) == "ok"
  expect checked(book_for(state, [Booking { ..week, check_out: none, rent: :total(300) }]))
    == "bookings[0]: a total rent needs a check_out"
  expect checked(book_for(state, [Booking { ..week, tax_collected: Map.of_pairs([("Stat", 5)]) }]))
    == "bookings[0]: tax_collected names Stat, which isn't an authority"
}

test "mistakes in room changes" {
  expect checked(book_for(state, [week_with_moves([7, 2])])) == "ok"
  expect checked(book_for(state, [week_with_moves([3, 3])]))
    == "bookings[0]: there are two changes on 2027-01-03"

  outside = each(1, 8)
  expect checked(book_for(state, [week_with_moves([outside])]))
    == "bookings[0]: the room change on {day(outside)} isn't between check_in and check_out"
}

test "mistakes in agreements" {
  bookings: List<Booking> = [acme_booking("Ann", "4", 1, 8)]
  expect checked(book_for(state, bookings, [agreement(acme, 1, 40)])) == "ok"
  expect checked(book_for(state, bookings, [agreement(ann, 40, 40)]))
    == "agreements[0]: check_out must be after check_in"
  expect checked(book_for(state, bookings, [agreement(:person("Acme"), 1, 40)]))
    == "agreements[0]: Acme isn't the guest of any booking"
  expect checked(book_for(state, bookings, [agreement(:company("Ann"), 1, 40)]))
    == "agreements[0]: no booking was paid by the company Ann"
}

test "mistakes in payments" {
  bookings: List<Booking> = [
    acme_booking("Ann", "4", 1, 8),
    Booking { ..booking("Bob", "5", 1, 8), paid_by: :person("Mom") },
  ]
  to_mom = refund(:person("Mom"), 9, 0.01)
  expect checked(book_for(state, bookings, payments: [to_mom, refund(acme, 9, 5)])) == "ok"
  expect checked(book_for(state, bookings, payments: [
    to_mom,
    Payment { ..to_mom, authority: "state" },
  ])) == "payments[1]: state isn't an authority"
  expect checked(book_for(state, bookings, payments: [Payment { ..to_mom, amount: 0 }]))
    == "payments[0]: amount must be more than zero"
  expect checked(book_for(state, bookings, payments: [refund(ann, 9, 5)]))
    == "payments[0]: no booking was paid by the person Ann"
  expect checked(book_for(state, bookings, payments: [refund(:company("Mom"), 9, 5)]))
    == "payments[0]: no booking was paid by the company Mom"
}

test "payments are checked by date, and then in the book's order" {
  zeros = [9, 8, 8].map(on => refund(ann, on, 0))
  expect checked(book_for(state, [booking("Ann", "4", 1, 8)], payments: zeros))
    == "payments[1]: amount must be more than zero"
}

test "a payment of zero, or with a wrong authority or payer, is refused even before it counts" {
  in_june = refund(ann, 152, 150)
  expect verdict(anns_book([Payment { ..in_june, amount: 0 }]))
    == "payments[0]: amount must be more than zero"
  expect verdict(anns_book([Payment { ..in_june, authority: "County" }]))
    == "payments[0]: County isn't an authority"
  expect verdict(anns_book([Payment { ..in_june, payer: :company("Ann") }]))
    == "payments[0]: no booking was paid by the company Ann"
}
