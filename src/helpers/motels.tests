// Generates small motels. The numbers are small, so that stays often touch, overlap and cross a
// threshold.
import time { Date }
import ../../lodging_tax { Account }
import ../authority { Authority, Exemption, Frequency, RateChange }
import ../book { Agreement, Book, Booking, Name, Party, RoomChange }
import ../money { Amount, Coin, Usd }
import ./samples { account, day }

// A motel's days are counted from six days before the end of a month.
pub table Season | first_day: Int {
  end_of_year    | 360
  end_of_quarter | 85
  end_of_month   | 26
}

table Till | smallest_coin: Coin {
  pennies  | 0.01
  nickels  | 0.05
  dimes    | 0.10
  quarters | 0.25
  dollars  | 1.00
}

// By this day, every stay has either ended or crossed its threshold.
pub const last_offset = 20

pub type Offset = Int where 0 <= it <= 10
pub type Length = Int where 1 <= it <= 6
type Cents = Int where 0 <= it <= 9_999
type Rooms = u32 where 1 <= it <= 3

type Guest = ann | bob | cy
type Room = east | west | north | south
type Company = acme | bolt
type Payer = guest | mom | company(Company) | company_with_no_guest(Company)
type Terms = nightly | weekly | total
type Move { after: Length, room: Room }

type Visit {
  guest: Guest,
  room: Room,
  move: Move?,
  payer: Payer,
  start: Offset,
  length: Length?,  // With none, the guest is still here.
  terms: Terms,
  rent: Cents,
  collected: Cents?,
}

// It's signed by the guest or the company of one of the bookings, so it's never with a stranger.
type Promise { signer: u8, signed: Offset, start: Offset, length: Length, rooms: Rooms }

pub data Rule {
  threshold: Length,
  refunds: Bool,
  agreements: Bool,
  companies: Bool,
  credits_when_paid: Bool,
  filing: Frequency,
}

pub type Motel {
  pub rule: Rule,
  season: Season,
  visits: [Visit?; 10],
  promises: [Promise?; 4],
  till: Till?,
}

pub fn Motel.date(self, offset: Int) -> Date { day(@season.first_day + offset) }

// The book's account on one of the motel's days.
pub fn Motel.account(self, book: Book, offset: Int = last_offset) -> Account {
  account(book, @season.first_day + offset)
}

pub fn Motel.authority(self, name: Str, rule: Rule) -> Authority {
  Authority {
    name,
    percent: 6.25,
    rate_changes: [
      RateChange { on: @date(9), percent: 5.5, per_night: 0 },
      RateChange { on: @date(4), percent: 7, per_night: 1 },
    ],
    filing: rule.filing,
    exemption: Exemption {
      after_nights: rule.threshold,
      refunds_earlier_nights: rule.refunds,
      honors_agreements: rule.agreements,
      counts_company_rooms: rule.companies,
      credits_when_paid: rule.credits_when_paid,
    },
  }
}

// Leaves out a visit whose room is taken, which the library refuses.
pub fn Motel.book(self) -> Book {
  var visits = List<Visit>()
  for slot in @visits {
    visit = slot else continue
    if not visits.any(other => other.clashes_with(visit)) { visits.push(visit) }
  }

  bookings = visits.map(visit => @booking(visit))
  holders = bookings.flat_map(booking => booking.holders())
  agreements = @promises.filter_map(slot => @agreement(try slot, holders))
  Book {
    authorities: [@authority("State", @rule)],
    bookings,
    agreements,
    smallest_coin: @till?.smallest_coin,
  }
}

pub fn Motel.book_with_town(self, rule: Rule) -> Book {
  var book = @book()
  book.authorities.push(@authority("Town", rule))
  book
}

// The same motel with one rent, one company and three days of arrival, so that rooms often tie.
pub fn Motel.with_ties(take self) -> Motel {
  for edit slot in @visits {
    edit visit = slot else continue
    visit.start = visit.start % 3 * 3
    (visit.terms, visit.rent) = (:nightly, 8_000)
    if visit.payer is :company(_) { visit.payer = :company(:acme) }
    if visit.payer is :company_with_no_guest(_) { visit.payer = :company_with_no_guest(:acme) }
  }

  self
}

// The same motel with nightly rents that each end in a different digit.
pub fn Motel.without_ties(take self) -> Motel {
  for digit, edit slot in @visits {
    edit visit = slot else continue
    (visit.terms, visit.rent) = (:nightly, visit.rent / 10 * 10 + digit)
  }

  self
}

fn Visit.room_on(self, offset: Int) -> Room? {
  if offset < @start or (@length is some(length) and offset >= @start + length) { return none }
  if @move is some(move) and offset >= @start + move.after { move.room } else { @room }
}

fn Visit.clashes_with(self, other: Visit) -> Bool {
  any offset in 0..=last_offset {
    @room_on(offset) is some(room) and other.room_on(offset) == room
  }
}

fn collected_for_state(cents: Cents) -> Map<Text, Amount> {
  Map.of_pairs([("State", Usd.units(cents))])
}

fn Motel.booking(self, visit: Visit) -> Booking {
  var room_changes = List<RoomChange>()
  if visit.move is some(move) and visit.room_on(visit.start + move.after) is not none {
    room_changes.push(RoomChange { on: @date(visit.start + move.after), room: move.room.name })
  }

  guest: Name? = if visit.payer is :company_with_no_guest(_) { none } else { visit.guest.name }
  rent = Usd.units(visit.rent)
  Booking {
    guest,
    paid_by: match visit.payer {
      :guest => none
      :mom => Party.person("mom")
      :company(company) | :company_with_no_guest(company) => Party.company(company.name)
    },
    room: visit.room.name,
    room_changes,
    check_in: @date(visit.start),
    check_out: visit.length.map(length => @date(visit.start + length)),
    rent: match visit.terms {
      :weekly => :weekly(rent)
      :total if visit.length is not none => :total(rent)
      :nightly | :total => :nightly(rent)
    },
    tax_collected: visit.collected.map(cents => collected_for_state(cents)),
  }
}

fn Motel.agreement(self, promise: Promise, holders: [Party]) -> Agreement? {
  if holders.is_empty() { return none }
  Agreement {
    signed_by: holders[Int(promise.signer) % holders.size],
    signed_on: @date(promise.signed),
    check_in: @date(promise.start),
    check_out: @date(promise.start + promise.length),
    rooms: promise.rooms,
  }
}
