// Guests and companies with several rooms at once, through the whole library.
import time { Date }
import ./book { Agreement, Book, Booking, Party }
import ./exemption { Status }
import ../lodging_tax { Account, Usd, assess }
import ./money { Amount }
import ./helpers/samples { day, state, state_without_refunds }

const acme: Party = :company("Acme")

// Night 1 is January 4.
fn night(number: Int) -> Date { day(3 + number) }

// Acme pays $80 for each night from `first` to `last`, and the tax on that is $5.
fn stay(guest: Str, room: Str, first: Int, last: Int) -> Booking {
  Booking {
    guest,
    paid_by: acme,
    room,
    check_in: night(first),
    check_out: night(last + 1),
    rent: :nightly(80),
  }
}

fn signed(first: Int, last: Int, signed_by: Party = acme) -> Agreement {
  Agreement {
    signed_by,
    signed_on: night(first),
    check_in: night(first),
    check_out: night(last + 1),
  }
}

fn account(
  bookings: List<Booking>,
  agreements: List<Agreement> = [],
  refunds_earlier_nights: Bool = true,
  as_of: Int = 117,
) -> Account {
  authority = if refunds_earlier_nights { state } else { state_without_refunds }
  assess(Book { authorities: [authority], bookings, agreements }, night(as_of)).accounts[0]
}

fn Account.tax(self) -> Usd { @nights.sum(taxed => taxed.tax) }

fn in_either_order(bookings: List<Booking>) -> List<Booking> {
  if each(true, false) { bookings } else { bookings.reversed() }
}

fn either_numbering() -> (Str, Str) { each(("1", "2"), ("2", "1")) }

fn expect_only_bobs_refund(bookings: List<Booking>, tax: Usd) {
  result = account(in_either_order(bookings))
  expect result.refunds.map(it => (it.payer, it.amount, it.nights, it.due_on))
    == [(acme, 150, 30, night(30))]
  expect result.tax() == tax
}

test "of two rooms that are taken together, the short one is taxed" {
  (short, long) = either_numbering()
  bob = stay("Bob", long, 1, 40)
  expect_only_bobs_refund([stay("Cy", short, 1, 5), bob], tax: 25)
  expect_only_bobs_refund(
    [Booking { ..stay("Cy", short, 1, 5), rent: :nightly(60) }, bob],
    tax: 18.75,
  )
  expect_only_bobs_refund([stay("Cy", short, 1, 29), bob], tax: 145)
}

test "so it is if the long one is renewed weekly, even on the day that the other is given up" {
  (short, long) = either_numbering()
  weeks = List.filled_by(6, week => stay("Bob", long, 1 + week * 7, min(7 + week * 7, 40)))
  expect_only_bobs_refund([stay("Cy", short, 1, 10)] + weeks, tax: 50)
  expect_only_bobs_refund([stay("Cy", short, 1, 7)] + weeks, tax: 35)
}

test "a guest's refund goes to the payer of the room that she keeps" {
  (short, long) = either_numbering()
  bookings = in_either_order([
    Booking { ..stay("Ann", short, 1, 5), paid_by: :person("Joan") },
    Booking { ..stay("Ann", long, 1, 40), paid_by: none },
  ])

  expect account(bookings).refunds.map(it => (it.payer, it.amount)) == [(:person("Ann"), 150)]
}

test "a guest's refund is for the room that she keeps, though the other is cheaper" {
  (short, long) = either_numbering()
  result = account(in_either_order([
    Booking { ..stay("Ann", short, 1, 5), paid_by: none, rent: :nightly(40) },
    Booking { ..stay("Ann", long, 1, 40), paid_by: none, rent: :nightly(120) },
  ]))

  expect result.refunds.map(it => (it.payer, it.amount)) == [(:person("Ann"), 225)]
  expect result.tax() == 12.50
}

test "an agreement for one of two rooms at one rent goes to the first in the book" {
  (short, long) = either_numbering()
  bookings = in_either_order([stay("Cy", short, 1, 5), stay("Bob", long, 1, 40)])
  result = account(bookings, [signed(1, 40)], refunds_earlier_nights: false)
  expect result.tax() == 25 and result.back_taxes.is_empty()
  expect result.nights.filter(it => it.tax > 0).map(it => (it.night.guest, it.night.date))
    == night(1).through(night(5)).map(date => (bookings[1].guest, date))
}

// Whose nights Acme's short stay has, given that Cy is first in the book and leaves after night 5.
fn guests_taxed_with(agreement: Agreement) -> Set<Text?> {
  result =
    account([stay("Cy", "1", 1, 5), stay("Bob", "2", 1, 20), stay("Dee", "2", 21, 40)], [agreement])
  Set.of(result.nights.filter(it => it.tax > 0).map(it => it.night.guest))
}

test "once the holder has had an agreement in effect, the first room keeps the long stay" {
  agreement = each(signed(1, 40), signed(5, 40), signed(-40, 1), signed(2, 3))
  expect guests_taxed_with(agreement).keys() == ["Bob"]
}

test "an agreement for other nights, or another holder's, doesn't decide which stay is kept" {
  signed_late = Agreement { ..signed(1, 40), signed_on: night(6) }
  never_in_effect = Agreement { ..signed(1, 2), signed_on: night(4) }
  agreement =
    each(signed(6, 40), signed(-40, 0), signed_late, never_in_effect, signed(1, 40, :person("Cy")))
  expect guests_taxed_with(agreement).keys() == ["Cy"]
}

test "a stay whose guest or room goes on is kept, and a guest counts for more than a room" {
  arrivals = in_either_order([stay("Cy", "1", 1, 5), stay("Bob", "2", 1, 5)])
  sequel = each(stay("Bob", "3", 6, 20), stay("Dee", "2", 6, 20), stay("Bob", "1", 6, 20))
  result = account(arrivals + [sequel, stay("Ed", "4", 21, 40)])
  expect result.nights.all(it => (it.tax > 0) == (it.night.guest == "Cy"))
}

type Nights = Int where 1 <= it <= 45

// A room that's taken on night 1, and booked for `term` nights at a time.
type Rental { number: u8, nights: Nights, term: Nights, rent: Amount }
type Occupants = workers | nobody | one_guest

fn Rental.bookings(self, position: Int, occupants: Occupants) -> List<Booking> {
  List.filled_by(@nights.ceil_div(@term), renewals => {
    first = 1 + renewals * @term
    var booking =
      stay("Worker {position}", "{@number}-{position}", first, min(first + @term - 1, @nights))
    booking.rent = :nightly(@rent)
    match occupants {
      :workers => booking
      :nobody => Booking { ..booking, guest: none }
      :one_guest => Booking { ..booking, guest: "Ann", paid_by: :person("Relative {position}") }
    }
  })
}

test "with no agreement, rooms that are taken together are each taxed as if alone" (
  rentals: [Rental; 4],
  occupants: Occupants,
  refunds_earlier_nights: Bool,
) {
  rooms = List.filled_by(rentals.size, position => rentals[position].bookings(position, occupants))
  together = account(rooms.flat_map(room => room), [], refunds_earlier_nights).nights
  alone = rooms.flat_map(room => account(room, [], refunds_earlier_nights).nights)
  expect together.map(it => (it.status, it.tax, it.refund))
    == alone.map(it => (it.status, it.tax, it.refund))
}

// Earlier nights aren't refunded. Acme signs for Bob's nights 1 to 35, and for a second room on
// nights 20 to 59. Its second stay ends when Bob leaves.
fn with_a_second_room(bookings: List<Booking>, as_of: Int = 117) -> Account {
  agreements: List<Agreement> = [signed(1, 35), signed(20, 59)]
  account(
    bookings + [stay("Bob", "1", 1, 35)],
    agreements,
    refunds_earlier_nights: false,
    as_of: as_of,
  )
}

test "a company owes nothing when both of its guests stay as promised" {
  result = with_a_second_room([stay("Cy", "2", 20, 59)])
  expect result.tax() == 0 and result.back_taxes.is_empty()
  expect result.filings.all(it => it.tax_due == 0)
}

test "the second guest's nights are exempt for now, until his own stay reaches the threshold" {
  as_of = each(38, 48, 49, 117)
  status: Status = if as_of < 49 { :exempt_for_now } else { :exempt_as_agreed(night(49)) }
  expect with_a_second_room([stay("Cy", "2", 20, 59)], as_of).nights[..16]
    .all(it => it.status == status)
}

test "if he leaves early, the company owes their tax on that day" {
  expect with_a_second_room([stay("Cy", "2", 20, 40)]).back_taxes
      .map(it => (it.payer, it.amount, it.due_on))
    == [(acme, 80, night(41))]
}

test "so it does if another guest takes his place" {
  result = with_a_second_room([stay("Cy", "2", 20, 40), stay("Dee", "2", 41, 59)])
  expect result.back_taxes.map(it => (it.payer, it.amount, it.due_on)) == [(acme, 80, night(41))]
}
