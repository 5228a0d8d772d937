// Checks the whole library on generated motels, against a plain model and the rules in NOTES.md.
import ../lodging_tax { Account, assess }
import ./book { Book, Booking, Party, RoomChange }
import ./exemption { Status }
import ./helpers/cashiers { Cashier }
import ./helpers/motels { Motel, Offset, Rule, last_offset }
import ./helpers/samples { day }
import ./money { Amount }
import ./night_tax { NightTax }
import ./nights { Night }

// The model. It works on whole bookings, and calls none of the library's rules.

fn rooms_held(book: Book, holder: Party, night: Int) -> Int {
  book.bookings.count(booking => {
    is_theirs = match holder {
      :person(name) => booking.guest == name
      :company(_) => booking.paid_by == holder
    }

    is_theirs
      and booking.check_in <= day(night)
      and not (booking.check_out is some(out) and out <= day(night))
  })
}

// How many rooms the holder had on every one of these nights.
fn rooms_throughout(book: Book, holder: Party, first: Int, count: Int) -> Int {
  List.filled_by(count, offset => rooms_held(book, holder, first + offset)).min() else 0
}

// How many of the holder's rooms on this night the rule frees from tax, with no agreement.
fn free_rooms(book: Book, rule: Rule, holder: Party, night: Int) -> Int {
  if holder is :company(_) and not rule.companies { return 0 }
  if not rule.refunds {
    return rooms_throughout(book, holder, night - rule.threshold, rule.threshold + 1)
  }

  List
      .filled_by(
        rule.threshold,
        back => rooms_throughout(book, holder, night - back, rule.threshold),
      )
      .max()
    else 0
}

fn NightTax.holders(self) -> List<Party> {
  var holders = List<Party>()
  if @night.guest is some(name) { holders.push(:person(name)) }
  if @night.payer is :company(_) { holders.push(@night.payer) }
  holders
}

fn NightTax.number(self) -> Int { @night.date.day_number() - day(0).day_number() }

test "without agreements, the nights that go free are those of the model" (motel: Motel) {
  book = Book { ..motel.book(), agreements: [] }
  nights = motel.account(book).nights
  for taxed in nights {
    for holder in taxed.holders() {
      tonight =
        nights.filter(other => other.night.date == taxed.night.date and other.holders().has(holder))
      freed = tonight.filter(other => not other.status.is_taxed())
      allowed = free_rooms(book, motel.rule, holder, taxed.number())
      expect freed.size >= allowed

      // Any more than that were freed by their other holder.
      expect freed.count(
        other => other.holders().all(
          second => second == holder or free_rooms(book, motel.rule, second, taxed.number()) == 0
        )
      ) <= allowed
    }
  }
}

test "no night ends up tax-free unless a stay around it reached the threshold" (motel: Motel) {
  book = motel.book()
  for taxed in motel.account(book).nights.filter(it => not it.status.is_taxed()) {
    expect taxed.holders().any(
      holder => free_rooms(book, Rule { ..motel.rule, refunds: true }, holder, taxed.number()) > 0
    )
    expect motel.rule.refunds or taxed.status is not :refundable(_)
    expect motel.rule.agreements or taxed.status is not :exempt_as_agreed(_)
  }
}

test "refunds stay within what was collected, on any day" (motel: Motel, later: Offset) {
  book = motel.book()
  result = motel.account(book, later)
  expect result.refunds.sum(refund => refund.amount)
    == result.filings.sum(filing => filing.refunded)
  for index, booking in book.bookings {
    nights = result.nights.filter(taxed => taxed.night.booking == index)
    charged = nights.filter(taxed => taxed.status.was_charged()).sum(taxed => taxed.full_tax)
    expect nights.sum(taxed => taxed.refund) <= (booking.tax_collected?.get("State") else charged)
  }
}

fn expect_the_past_to_stand(motel: Motel) {
  book = motel.book()
  at_the_end = motel.account(book)
  for today in 0..last_offset {
    so_far = motel.account(book, today)
    ended = so_far.filings.filter(filing => filing.last_day <= motel.date(today))
    expect ended == at_the_end.filings[..ended.size]
    expect Set.of(so_far.refunds)
      == Set.of(at_the_end.refunds.filter(it => it.due_on <= motel.date(today)))
    expect Set.of(so_far.back_taxes)
      == Set.of(at_the_end.back_taxes.filter(it => it.due_on <= motel.date(today)))
  }
}

test "later nights never change a period that has ended, or a refund that was due" (motel: Motel) {
  expect_the_past_to_stand(motel)
}

test "later nights never change an ended period or a refund, even where rooms tie" (motel: Motel) {
  expect_the_past_to_stand(motel.with_ties())
}

test "later payments never change a period that has ended" (motel: Motel, cashier: Cashier) {
  book = cashier.pay(motel, motel.book())
  at_the_end = motel.account(book)
  for today in 0..last_offset {
    entered = book.payments.filter(payment => payment.on <= motel.date(today))
    so_far = motel.account(Book { ..book, payments: entered }, today)
    expect so_far == motel.account(book, today)

    ended = so_far.filings.filter(filing => filing.last_day <= motel.date(today))
    expect ended == at_the_end.filings[..ended.size]
  }
}

fn outcomes(result: Account) -> Map<(Text, Int), Status> {
  Map.of(result.nights, taxed => ((taxed.night.room, taxed.number()), taxed.status))
}

// Renews on every night but that of a room change. A new booking for a new room can't say which of
// its holder's rooms it follows on from.
fn renewals(booking: Booking, nights: [NightTax]) -> List<Booking> {
  var renewed = List<Booking>()
  for taxed in nights {
    Night { date, room, rent, .. } = taxed.night
    check_out = date.plus_days(1)
    if booking.room_changes.any(change => change.on == date) {
      edit latest = renewed[renewed.size - 1]
      latest.check_out = check_out
      latest.room_changes.push(RoomChange { on: date, room })
      since = latest.check_in
      latest.rent =
        :total(nights.filter(it => since <= it.night.date <= date).sum(it => it.night.rent))
    } else {
      renewed.push(Booking {
        ..booking,
        room,
        room_changes: [],
        check_in: date,
        check_out,
        rent: :nightly(rent),
      })
    }
  }

  renewed
}

fn renewed_every_night(book: Book, whole: Account) -> List<Booking> {
  var renewed = List<Booking>()
  for index, booking in book.bookings {
    renewed.append(renewals(booking, whole.nights.filter(taxed => taxed.night.booking == index)))
  }

  renewed
}

test "renewing every night changes no night" (drawn: Motel) {
  motel = each(drawn, drawn.with_ties())
  book = motel.book()
  whole = motel.account(book)
  bookings = renewed_every_night(book, whole)
  expect outcomes(motel.account(Book { ..book, bookings })) == outcomes(whole)
}

test "entering nightly renewals backwards changes no night, where no two bookings have one rent" (
  drawn: Motel,
) {
  motel = drawn.without_ties()
  book = motel.book()
  whole = motel.account(book)
  bookings = renewed_every_night(book, whole).reversed()
  expect outcomes(motel.account(Book { ..book, bookings })) == outcomes(whole)
}

test "moving every guest to a new room every night changes no stay" (motel: Motel) {
  book = motel.book()
  var moved = copy book
  for index, edit booking in moved.bookings {
    dates = booking.check_in.through(booking.last_night() else motel.date(last_offset))
    booking.room_changes = dates[1..].map(on => RoomChange { on, room: "{index} {on}" })
  }

  expect Set.of(motel.account(moved).stays) == Set.of(motel.account(book).stays)
}

test "swapping rooms every night never brings a booking's tax back" (motel: Motel) {
  var book = motel.book()
  count = book.bookings.size
  for index, edit booking in book.bookings {
    dates = booking.check_in.through(booking.last_night() else motel.date(last_offset))
    rooms = dates.map(on => RoomChange { on, room: "{(index + on.day_number()) % count}" })
    booking.room = rooms[0].room
    booking.room_changes = copy rooms[1..]
  }

  for nights in motel.account(book).nights.chunks_by(taxed => taxed.night.booking) {
    expect nights.map(taxed => not taxed.status.was_charged()).is_sorted()
  }
}

test "renumbering the rooms changes no tax, refund or return" (drawn: Motel, numbers: [u8; 4]) {
  motel = drawn.with_ties()
  rooms: List<Text> = ["east", "west", "north", "south"]
  renumbered = Map.of([0, 1, 2, 3], at => (rooms[at], "{numbers[at]} {rooms[at]}"))
  var book = motel.book()
  before = motel.account(book)
  for edit booking in book.bookings {
    booking.room = renumbered[booking.room]
    for edit change in booking.room_changes { change.room = renumbered[change.room] }
  }

  after = motel.account(book)
  expect after.nights.map(it => (it.status, it.tax, it.collected, it.refund))
    == before.nights.map(it => (it.status, it.tax, it.collected, it.refund))
  expect Account { ..after, nights: before.nights } == before
}

test "entering just the tax that was charged changes nothing" (motel: Motel, later: Offset) {
  var blank = motel.book()
  for edit booking in blank.bookings { booking.tax_collected = none }

  charged = motel.account(blank).nights.filter(taxed => taxed.status.was_charged())
  var entered = copy blank
  for index, edit booking in entered.bookings {
    total: Amount =
      charged.filter(taxed => taxed.night.booking == index).sum(taxed => taxed.full_tax)
    booking.tax_collected = Map.of_pairs([("State", total)])
  }

  expect motel.account(entered) == motel.account(blank)
  expect motel.account(entered, later) == motel.account(blank, later)
}

test "another authority changes nothing" (motel: Motel, other: Rule) {
  book = motel.book()
  both = Book { ..book, authorities: [motel.authority("Town", other)] + book.authorities }
  expect assess(both, motel.date(last_offset)).accounts[1] == motel.account(book)
}
