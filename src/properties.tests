// Checks the whole library on generated motels, against a plain model and the rules in NOTES.md.
import ./authority { Authority, Exemption, RateChange }
import ./book { Agreement, Book, Booking, Party, RoomChange }
import ./exemption { Status }
import ./lodging_tax { Account, assess }
import ./money { Amount, Usd }
import ./night_tax { NightTax }
import ./samples { day }

// The numbers are small, so that stays often touch, overlap and cross a threshold. Days are counted
// from January 26, so that they cross a month's end too.
const first_day = 26
const last_day = 46
type Offset = Int where 0 <= it <= 10
type Length = Int where 1 <= it <= 6
type Cents = Int where 0 <= it <= 9_999

type Guest = ann | bob | cy
type Room = east | west | north
type Payer = guest | mom | acme

type Visit {
  guest: Guest,
  room: Room,
  payer: Payer,
  start: Offset,
  length: Length,
  rent: Cents,
  collected: Cents?,
}

type Promise { guest: Guest?, signed: Offset, start: Offset, length: Length }
type Rule { threshold: Length, refunds: Bool, agreements: Bool, companies: Bool }
type Motel { rule: Rule, visits: [Visit?; 8], promises: [Promise?; 3] }

fn Rule.authority(self, name: Str = "State") -> Authority {
  Authority {
    name,
    percent: 6.25,
    rate_changes: [RateChange { on: day(30), percent: 7, per_night: 1 }],
    filing: :monthly,
    exemption: Exemption {
      after_nights: @threshold,
      refunds_earlier_nights: @refunds,
      honors_agreements: @agreements,
      counts_company_rooms: @companies,
    },
  }
}

fn Visit.end(self) -> Int { @start + @length }

fn collected_for_state(cents: Cents) -> Map<Text, Amount> {
  Map.of_pairs([("State", Usd.units(cents))])
}

fn Visit.booking(self) -> Booking {
  Booking {
    guest: @guest.name,
    paid_by: match @payer {
      :guest => none
      :mom => Party.person("mom")
      :acme => Party.company("acme")
    },
    room: @room.name,
    check_in: day(first_day + @start),
    check_out: day(first_day + @end()),
    rent: :nightly(Usd.units(@rent)),
    tax_collected: @collected.map(cents => collected_for_state(cents)),
  }
}

// Leaves out what the library refuses: a room that's taken, or an agreement with a stranger.
fn Motel.book(self) -> Book {
  var visits = List<Visit>()
  for slot in @visits {
    visit = slot else continue
    if not visits.any(
      other => other.room == visit.room and other.start < visit.end() and visit.start < other.end()
    ) {
      visits.push(visit)
    }
  }

  var book = Book {
    authorities: [@rule.authority()],
    bookings: visits.map(visit => visit.booking()),
  }

  for slot in @promises {
    promise = slot else continue
    signed_by = promise.guest.map(guest => Party.person(guest.name)) else Party.company("acme")
    if not book.bookings.any(booking => booking.holders().has(signed_by)) { continue }
    book.agreements.push(Agreement {
      signed_by,
      signed_on: day(first_day + promise.signed),
      check_in: day(first_day + promise.start),
      check_out: day(first_day + promise.start + promise.length),
    })
  }

  book
}

fn account(book: Book, as_of: Int = last_day) -> Account { assess(book, day(as_of)).accounts[0] }

// The model. It works on whole bookings, and calls none of the library's rules.

fn rooms_held(book: Book, holder: Party, night: Int) -> Int {
  book.bookings.count(booking => {
    is_theirs = match holder {
      :person(name) => booking.guest == name
      :company(_) => booking.paid_by == holder
    }

    is_theirs
      and booking.check_in <= day(night)
      and booking.check_out is some(out)
      and day(night) < out
  })
}

// How many rooms the holder had on every one of these nights.
fn rooms_throughout(book: Book, holder: Party, first: Int, count: Int) -> Int {
  List.filled_by(count, offset => rooms_held(book, holder, first + offset)).min() else 0
}

// How many of the holder's rooms on this night the rule frees from tax, with no agreement.
fn free_rooms(book: Book, rule: Rule, holder: Party, night: Int) -> Int {
  if holder is :company(_) and not rule.companies { return 0 }
  if not rule.refunds {
    return rooms_throughout(book, holder, night - rule.threshold, rule.threshold + 1)
  }

  List
      .filled_by(
        rule.threshold,
        back => rooms_throughout(book, holder, night - back, rule.threshold),
      )
      .max()
    else 0
}

fn NightTax.holders(self) -> List<Party> {
  var holders: List<Party> = [:person(@night.guest else panic("every visit has a guest"))]
  if @night.payer is :company(_) { holders.push(@night.payer) }
  holders
}

fn NightTax.number(self) -> Int { @night.date.day_number() - day(0).day_number() }

test "without agreements, the nights that go free are those of the model" (motel: Motel) {
  book = Book { ..motel.book(), agreements: [] }
  nights = account(book).nights
  for taxed in nights {
    for holder in taxed.holders() {
      tonight =
        nights.filter(other => other.night.date == taxed.night.date and other.holders().has(holder))
      freed = tonight.filter(other => not other.status.is_taxed())
      allowed = free_rooms(book, motel.rule, holder, taxed.number())
      expect freed.size >= allowed

      // Any more than that were freed by their other holder.
      expect freed.count(
        other => other.holders().all(
          second => second == holder or free_rooms(book, motel.rule, second, taxed.number()) == 0
        )
      ) <= allowed
    }
  }
}

test "no night ends up tax-free unless a stay around it reached the threshold" (motel: Motel) {
  book = motel.book()
  for taxed in account(book).nights.filter(it => not it.status.is_taxed()) {
    expect taxed.holders().any(
      holder => free_rooms(book, Rule { ..motel.rule, refunds: true }, holder, taxed.number()) > 0
    )
    expect motel.rule.refunds or taxed.status is not :refundable(_)
    expect motel.rule.agreements or taxed.status is not :exempt_as_agreed(_)
  }
}

test "refunds stay within what was collected, on any day" (motel: Motel, later: Offset) {
  book = motel.book()
  result = account(book, first_day + later)
  expect result.refunds.sum(refund => refund.amount)
    == result.filings.sum(filing => filing.refunded)
  for index, booking in book.bookings {
    nights = result.nights.filter(taxed => taxed.night.booking == index)
    charged = nights.filter(taxed => taxed.status.was_charged()).sum(taxed => taxed.full_tax)
    expect nights.sum(taxed => taxed.refund) <= (booking.tax_collected?.get("State") else charged)
  }
}

test "later nights never change a period that has ended, or a refund that was due" (motel: Motel) {
  book = motel.book()
  at_the_end = account(book)
  for today in first_day..last_day {
    so_far = account(book, today)
    ended = so_far.filings.filter(filing => filing.last_day <= day(today))
    expect ended == at_the_end.filings[..ended.size]
    expect Set.of(so_far.refunds)
      == Set.of(at_the_end.refunds.filter(it => it.due_on <= day(today)))
    expect Set.of(so_far.back_taxes)
      == Set.of(at_the_end.back_taxes.filter(it => it.due_on <= day(today)))
  }
}

fn outcomes(result: Account) -> Map<(Text, Int), Status> {
  Map.of(result.nights, taxed => ((taxed.night.room, taxed.number()), taxed.status))
}

test "renewing every night, and entering the bookings backwards, changes no night" (motel: Motel) {
  book = motel.book()
  renewals = book.bookings.flat_map(booking => {
    booking.check_in.through(booking.last_night() else panic("every visit ends"))
      .map(date => Booking { ..booking, check_in: date, check_out: date.plus_days(1) })
  })

  expect outcomes(account(Book { ..book, bookings: renewals.reversed() }))
    == outcomes(account(book))
}

test "moving every guest to a new room every night changes no stay" (motel: Motel) {
  book = motel.book()
  var moved = copy book
  for index, edit booking in moved.bookings {
    dates = booking.check_in.through(booking.last_night() else panic("every visit ends"))
    booking.room_changes = dates[1..].map(on => RoomChange { on, room: "{index} {on}" })
  }

  expect Set.of(account(moved).stays) == Set.of(account(book).stays)
}

test "another authority changes nothing" (motel: Motel, other: Rule) {
  book = motel.book()
  both = Book { ..book, authorities: [other.authority("Town")] + book.authorities }
  expect assess(both, day(last_day)).accounts[1] == account(book)
}
