// Guests and companies with several rooms at once, through the whole library.
import time { Date }
import ../lodging_tax { Account }
import ./book { Book, Booking, RoomChange }
import ./exemption { Status }
import ./helpers/motels { Motel, last_offset }
import ./helpers/samples {
  account, acme, acme_booking, agreement, ann, book_for, booking, day, state, state_without_refunds,
  total_tax, town, with_collected,
}
import ./money { Amount, Usd }
import ./night_tax { NightTax }

fn in_either_order(bookings: List<Booking>) -> List<Booking> {
  if each(true, false) { bookings } else { bookings.reversed() }
}

fn either_numbering() -> (Str, Str) { each(("1", "2"), ("2", "1")) }

fn expect_only_bobs_refund(bookings: List<Booking>, tax: Usd) {
  result = account(book_for(state, in_either_order(bookings)))
  expect result.refunds.map(it => (it.payer, it.amount, it.nights, it.due_on))
    == [(acme, 150, 30, day(30))]
  expect total_tax(result) == tax
}

test "of two rooms that are taken together, the short one is taxed" {
  (short, long) = either_numbering()
  bob = acme_booking("Bob", long, 1, 41)
  expect_only_bobs_refund([acme_booking("Cy", short, 1, 6), bob], tax: 25)
  expect_only_bobs_refund(
    [Booking { ..acme_booking("Cy", short, 1, 6), rent: :nightly(60) }, bob],
    tax: 18.75,
  )
  expect_only_bobs_refund([acme_booking("Cy", short, 1, 30), bob], tax: 145)
}

test "a room that's renewed weekly keeps the long stay, even on the day that another is given up" {
  (short, long) = either_numbering()
  weeks = List.filled_by(6, week => acme_booking("Bob", long, 1 + week * 7, min(8 + week * 7, 41)))
  expect_only_bobs_refund([acme_booking("Cy", short, 1, 11)] + weeks, tax: 50)
  expect_only_bobs_refund([acme_booking("Cy", short, 1, 8)] + weeks, tax: 35)
}

test "a guest's refund goes to the payer of the room that she keeps" {
  (short, long) = either_numbering()
  bookings = in_either_order([
    Booking { ..booking("Ann", short, 1, 6), paid_by: :person("Joan") },
    booking("Ann", long, 1, 41),
  ])

  expect account(book_for(state, bookings)).refunds.map(it => (it.payer, it.amount)) == [(ann, 150)]
}

test "a guest's refund is for the room that she keeps, though the other is cheaper" {
  (short, long) = either_numbering()
  bookings = in_either_order([
    booking("Ann", short, 1, 6, :nightly(40)),
    booking("Ann", long, 1, 41, :nightly(120)),
  ])

  result = account(book_for(state, bookings))
  expect result.refunds.map(it => (it.payer, it.amount)) == [(ann, 225)]
  expect total_tax(result) == 12.50
}

test "an agreement for one of two rooms at one rent goes to the first in the book" {
  (short, long) = either_numbering()
  bookings = in_either_order([acme_booking("Cy", short, 1, 6), acme_booking("Bob", long, 1, 41)])
  result = account(book_for(state_without_refunds, bookings, [agreement(acme, 1, 41)]))
  expect total_tax(result) == 25 and result.back_taxes.is_empty()
  expect result.nights.filter(it => it.tax > 0).map(it => (it.night.guest, it.night.date))
    == day(1).through(day(5)).map(date => (bookings[1].guest, date))
}

// Whose nights Acme's short stay has, given that Cy is first in the book and leaves after night 5.
fn guests_taxed_with(signed: Agreement) -> Set<Text?> {
  bookings = [
    acme_booking("Cy", "1", 1, 6),
    acme_booking("Bob", "2", 1, 21),
    acme_booking("Dee", "2", 21, 41),
  ]

  result = account(book_for(state, bookings, [signed]))
  Set.of(result.nights.filter(it => it.tax > 0).map(it => it.night.guest))
}

test "once the holder has had an agreement in effect, the first room keeps the long stay" {
  signed = each(
    agreement(acme, 1, 41),
    agreement(acme, 5, 41),
    agreement(acme, -40, 2),
    agreement(acme, 2, 4),
  )
  expect guests_taxed_with(signed).keys() == ["Bob"]
}

test "an agreement for other nights, or another holder's, doesn't decide which stay is kept" {
  signed_late = Agreement { ..agreement(acme, 1, 41), signed_on: day(6) }
  never_in_effect = Agreement { ..agreement(acme, 1, 3), signed_on: day(4) }
  signed = each(
    agreement(acme, 6, 41),
    agreement(acme, -40, 1),
    signed_late,
    never_in_effect,
    agreement(:person("Cy"), 1, 41),
  )
  expect guests_taxed_with(signed).keys() == ["Cy"]
}

test "a stay whose guest or room goes on is kept, and a guest counts for more than a room" {
  arrivals = in_either_order([acme_booking("Cy", "1", 1, 6), acme_booking("Bob", "2", 1, 6)])
  sequel = each(
    acme_booking("Bob", "3", 6, 21),
    acme_booking("Dee", "2", 6, 21),
    acme_booking("Bob", "1", 6, 21),
  )
  result = account(book_for(state, arrivals + [sequel, acme_booking("Ed", "4", 21, 41)]))
  expect result.nights.all(it => (it.tax > 0) == (it.night.guest == "Cy"))
}

test "a resident who moves on the day that she takes a second room stays exempt" {
  resident = Booking {
    ..with_collected(booking("Ann", "4", 1, 21), town, 40),
    room_changes: [RoomChange { on: day(15), room: "9" }],
  }

  // The second room is her old one, or a cheaper one.
  visitor = booking("Ann", each("4", "8"), 15, 17, :nightly(60))
  result = account(book_for(town, [resident, visitor]))
  expect result.nights[10..20].all(taxed => taxed.status == :exempt)
  expect result.nights[20..].map(taxed => taxed.tax) == [3, 3]
  expect result.refunds.is_empty()
}

type Nights = Int where 1 <= it <= 45

// A room that's taken on night 1, and booked for `term` nights at a time.
type Rental { number: u8, nights: Nights, term: Nights, rent: Amount }
type Occupants = workers | nobody | one_guest

fn Rental.bookings(self, position: Int, occupants: Occupants) -> List<Booking> {
  List.filled_by(@nights.ceil_div(@term), renewals => {
    check_in = 1 + renewals * @term
    check_out = min(check_in + @term, 1 + @nights)
    var entry = acme_booking("Worker {position}", "{@number}-{position}", check_in, check_out)
    entry.rent = :nightly(@rent)
    match occupants {
      :workers => entry
      :nobody => Booking { ..entry, guest: none }
      :one_guest => Booking { ..entry, guest: "Ann", paid_by: :person("Relative {position}") }
    }
  })
}

test "with no agreement, rooms that are taken together are each taxed as if alone" (
  rentals: [Rental; 4],
  occupants: Occupants,
  refunds_earlier_nights: Bool,
) {
  authority = if refunds_earlier_nights { state } else { state_without_refunds }
  rooms = List.filled_by(rentals.size, position => rentals[position].bookings(position, occupants))
  together = account(book_for(authority, rooms.flat_map(room => room))).nights
  alone = rooms.flat_map(room => account(book_for(authority, room)).nights)
  expect together.map(it => (it.status, it.tax, it.refund))
    == alone.map(it => (it.status, it.tax, it.refund))
}

fn outcomes(result: Account) -> Map<(Text, Date), Status> {
  Map.of(result.nights, taxed => ((taxed.night.room, taxed.night.date), taxed.status))
}

// Renews on every night but that of a room change. A new booking for a new room can't say which of
// its holder's rooms it follows on from.
fn renewals(booking: Booking, nights: [NightTax]) -> List<Booking> {
  var renewed = List<Booking>()
  for taxed in nights {
    Night { date, room, rent, .. } = taxed.night
    check_out = date.plus_days(1)
    if booking.room_changes.any(change => change.on == date) {
      edit latest = renewed[renewed.size - 1]
      latest.check_out = check_out
      latest.room_changes.push(RoomChange { on: date, room })
      since = latest.check_in
      latest.rent =
        :total(nights.filter(it => since <= it.night.date <= date).sum(it => it.night.rent))
    } else {
      renewed.push(Booking {
        ..booking,
        room,
        room_changes: [],
        check_in: date,
        check_out,
        rent: :nightly(rent),
      })
    }
  }

  renewed
}

fn renewed_every_night(book: Book, whole: Account) -> List<Booking> {
  var renewed = List<Booking>()
  for index, booking in book.bookings {
    renewed.append(renewals(booking, whole.nights.filter(taxed => taxed.night.booking == index)))
  }

  renewed
}

test "renewing every night changes no night" (drawn: Motel) {
  motel = each(drawn, drawn.with_ties())
  book = motel.book()
  whole = motel.account(book)
  bookings = renewed_every_night(book, whole)
  expect outcomes(motel.account(Book { ..book, bookings })) == outcomes(whole)
}

test "entering nightly renewals backwards changes no night, where no two bookings have one rent" (
  drawn: Motel,
) {
  motel = drawn.without_ties()
  book = motel.book()
  whole = motel.account(book)
  bookings = renewed_every_night(book, whole).reversed()
  expect outcomes(motel.account(Book { ..book, bookings })) == outcomes(whole)
}

test "swapping rooms every night never brings a booking's tax back" (motel: Motel) {
  var book = motel.book()
  count = book.bookings.size
  for index, edit booking in book.bookings {
    dates = booking.check_in.through(booking.last_night() else motel.date(last_offset))
    rooms = dates.map(on => RoomChange { on, room: "{(index + on.day_number()) % count}" })
    booking.room = rooms[0].room
    booking.room_changes = copy rooms[1..]
  }

  for nights in motel.account(book).nights.chunks_by(taxed => taxed.night.booking) {
    expect nights.map(taxed => not taxed.status.was_charged()).is_sorted()
  }
}

test "renumbering the rooms changes no tax, refund or return" (drawn: Motel, numbers: [u8; 4]) {
  motel = drawn.with_ties()
  rooms: List<Text> = ["east", "west", "north", "south"]
  renumbered = Map.of([0, 1, 2, 3], at => (rooms[at], "{numbers[at]} {rooms[at]}"))
  var book = motel.book()
  before = motel.account(book)
  for edit booking in book.bookings {
    booking.room = renumbered[booking.room]
    for edit change in booking.room_changes { change.room = renumbered[change.room] }
  }

  after = motel.account(book)
  expect after.nights.map(it => (it.status, it.tax, it.collected, it.refund))
    == before.nights.map(it => (it.status, it.tax, it.collected, it.refund))
  expect Account { ..after, nights: before.nights } == before
}
