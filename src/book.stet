// All that the owners enter: the authorities, the bookings, the written agreements, the payments
// and the till's smallest coin.
import json { Json }
import time { Date, DayNumber }
import ./authority { Authority }
import ./money { Amount, Coin }
import ./names

pub data Book {
  authorities: List<Authority>,
  bookings: List<Booking>,  // in any order
  agreements: List<Agreement> = [],
  payments: List<Payment> = [],  // in any order
  smallest_coin: Coin? = none,   // With none, the till pays to the cent.
}

pub type Name = Text where not it.is_blank(), "can't be blank"

pub type Party = person(Name) | company(Name)

// One entry at the desk. A renewal is just another booking.
pub data Booking {
  guest: Name? = none,     // Only a company's room may be empty.
  paid_by: Party? = none,  // With none, the guest paid.
  room: Name,
  room_changes: List<RoomChange> = [],  // in any order
  check_in: Date,
  check_out: Date? = none,  // With none, the guest is still here.
  rent: Rent,

  // What the desk really took, by the name of each authority. With none, it took what was charged.
  tax_collected: Map<Text, Amount>? = none,
}

pub data RoomChange { on: Date, room: Name }

pub type Rent = nightly(Amount) | weekly(Amount) | total(Amount)

pub type RoomCount = u32 where it >= 1, "must be at least 1"

// A written promise to stay from check_in until check_out.
pub data Agreement {
  signed_by: Party,
  signed_on: Date,
  check_in: Date,
  check_out: Date,
  rooms: RoomCount = 1,
}

// The motel pays a refund out, and takes back tax in.
pub type PaymentKind = refund | back_tax

pub data Payment {
  on: Date,
  authority: Text,
  payer: Party,  // who paid for the nights, whichever way this money went
  kind: PaymentKind,
  amount: Amount,
}

pub Book is Json

pub fn Party.name(self) -> Str {
  match self {
    :person(name) | :company(name) => name
  }
}

pub fn Booking.payer(self) -> Party? { @paid_by else @guest.map(name => Party.person(name)) }

// Returns none if the guest is still here.
internal fn Booking.last_night(self) -> Date? {
  (try @check_out).plus_days(-1) else panic("a checked booking ends after it begins")
}

// Returns the parties whose stays a night of this booking adds to.
pub fn Booking.holders(self) -> List<Party> {
  var holders = List<Party>()
  if @guest is some(name) { holders.push(:person(name)) }
  if @paid_by is some(:company(name)) { holders.push(:company(name)) }
  holders
}

internal fn Agreement.takes_effect(self) -> DayNumber {
  max(@signed_on.day_number(), @check_in.day_number())
}

// Whether it's in effect on any night from `first` to `last`, whatever a rule makes of it.
internal fn Agreement.is_in_effect_during(self, first: Int, last: Int) -> Bool {
  max(@takes_effect(), first) <= min(@check_out.day_number() - 1, last)
}

// Remembers how each name was first written.
type Spellings { key_of: fn(Str) -> Text, first: Map<Text, Name> = Map() }

fn Spellings.respell(edit self, edit name: Name) {
  name = @first.get_or_insert(@key_of(name), name)
}

fn Spellings.respell_party(edit self, edit party: Party) {
  claim party.is_company() == (old party).is_company()

  match edit party {
    :person(name) | :company(name) => @respell(edit name)
  }
}

// Gives each party and room one spelling, so that "ann  lee" at a renewal can't break Ann Lee's
// stay. After this, names can be compared with ==.
pub fn Book.unify_spellings(edit self) {
  claim identical(@authorities, old @authorities)
  claim identical(
    (@bookings, @agreements, @payments),
    respelled(old @bookings, old @agreements, old @payments),
  )

  (@bookings, @agreements, @payments) = respelled(
    replace(edit @bookings, []),
    replace(edit @agreements, []),
    replace(edit @payments, []),
  )
}

pub fn respelled(
  take bookings: List<Booking>,
  take agreements: List<Agreement>,
  take payments: List<Payment>,
) -> (List<Booking>, List<Agreement>, List<Payment>) {
  // No date or amount changes, no guest or payer comes or goes, and no person becomes a company.
  claim result.0.size == old bookings.size and result.1.size == old agreements.size
  claim every index, booking in result.0 { booking.has_terms_of((old bookings)[index]) }
  claim every index, agreement in result.1 {
    agreement == Agreement { ..(old agreements)[index], signed_by: agreement.signed_by }
      and agreement.signed_by.is_company() == (old agreements)[index].signed_by.is_company()
  }

  claim result.2.size == old payments.size
  claim every index, payment in result.2 {
    payment == Payment { ..(old payments)[index], payer: payment.payer }
      and payment.payer.is_company() == (old payments)[index].payer.is_company()
  }

  var parties = Spellings { key_of: names.loose_key }
  var rooms = Spellings { key_of: names.strict_key }
  for edit booking in bookings {
    if edit booking.guest is some(name) { parties.respell(edit name) }
    if edit booking.paid_by is some(party) { parties.respell_party(edit party) }
    rooms.respell(edit booking.room)
    for edit change in booking.room_changes { rooms.respell(edit change.room) }
  }

  for edit agreement in agreements { parties.respell_party(edit agreement.signed_by) }
  for edit payment in payments { parties.respell_party(edit payment.payer) }
  (bookings, agreements, payments)
}

pub spec fn Booking.has_terms_of(self, other: Booking) -> Bool {
  @check_in == other.check_in
    and @check_out == other.check_out
    and @rent == other.rent
    and identical(@tax_collected, other.tax_collected)
    and (@guest is none) == (other.guest is none)
    and @paid_by?.is_company() == other.paid_by?.is_company()
}

spec fn Party.is_company(self) -> Bool { self is :company(_) }
