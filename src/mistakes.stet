// Finds the entries in a book that can't be right, since a guess at them would misstate the tax.
import time { Date }
import ./authority { Authority }
import ./book { Agreement, Book, Booking, Party, Payment }
import ./payments
import ./money { Usd }

pub data Mistake { entry: Entry, problem: Problem }

// A position in one of the book's lists, counted from 0.
pub type Entry = authority(Size) | booking(Size) | agreement(Size) | payment(Size)

pub type Problem =
  | repeated_authority(Text)
  | two_changes_on(Date)
  | flat_tax_left_out(on: Date)
  | no_nights
  | no_guest
  | total_without_check_out
  | room_change_outside(Date)
  | room_taken(room: Text, on: Date, by: Size)
  | unknown_authority(Text)
  | no_bookings_for(Party)
  | not_a_payer(Party)
  | zero_amount
  | overpaid(owed: Usd, on: Date)

Mistake is Shown {
  fn text(self) -> Text {
    place = match @entry {
      :authority(index) => "authorities[{index}]"
      :booking(index) => "bookings[{index}]"
      :agreement(index) => "agreements[{index}]"
      :payment(index) => "payments[{index}]"
    }

    "{place}: {@problem.message(@entry)}"
  }
}

fn Problem.message(self, entry: Entry) -> Text {
  match self {
    :repeated_authority(name) => "another authority is named {name}"
    :two_changes_on(date) => "there are two changes on {date}"
    :flat_tax_left_out(date) => "the rate change on {date} needs per_night, "
      + "since the rate before it has a flat tax (write 0 to end that tax)"
    :no_nights => "check_out must be after check_in"
    :no_guest => "a room needs a guest, unless a company paid for it"
    :total_without_check_out => "a total rent needs a check_out"
    :room_change_outside(date) => "the room change on {date} isn't between check_in and check_out"
    :room_taken(room, date, other) => "bookings[{other}] already has room {room} on {date}"
    :unknown_authority(name) if entry is :payment(_) => "{name} isn't an authority"
    :unknown_authority(name) => "tax_collected names {name}, which isn't an authority"
    :no_bookings_for(:person(name)) => "{name} isn't the guest of any booking"
    :no_bookings_for(:company(name)) | :not_a_payer(:company(name)) =>
      "no booking was paid by the company {name}"
    :not_a_payer(:person(name)) => "no booking was paid by the person {name}"
    :zero_amount => "amount must be more than zero"
    :overpaid(owed, date) => "amount is more than the {owed} that was still owed on {date}"
  }
}

// Fails with the first mistake. The book's spellings must already be unified.
pub fn check(book: Book) {
  for index, authority in book.authorities {
    if authority_problem(authority, book.authorities[..index]) is some(problem) {
      fail Mistake { entry: :authority(index), problem }
    }
  }

  for index, booking in book.bookings {
    if booking_problem(booking, book.authorities) is some(problem) {
      fail Mistake { entry: :booking(index), problem }
    }
  }

  holders = Set.of(book.bookings.flat_map(booking => booking.holders()))
  for index, agreement in book.agreements {
    if agreement_problem(agreement, holders) is some(problem) {
      fail Mistake { entry: :agreement(index), problem }
    }
  }

  payers = Set.of(book.bookings.filter_map(booking => booking.payer()))
  for numbered in payments.by_date(book.payments) {
    if payment_problem(numbered.payment, book.authorities, payers) is some(problem) {
      fail Mistake { entry: :payment(numbered.position), problem }
    }
  }
}

fn authority_problem(authority: Authority, earlier: [Authority]) -> Problem? {
  if earlier.any(other => other.name == authority.name) {
    return :repeated_authority(authority.name)
  }

  repeated_date(authority.rate_changes.map(change => change.on)) else flat_tax_problem(authority)
}

fn flat_tax_problem(authority: Authority) -> Problem? {
  var flat_tax = authority.per_night
  for change in authority.rate_changes.sorted_by(change => change.on) {
    if change.per_night is some(written) {
      flat_tax = written
    } else if flat_tax > 0 {
      return :flat_tax_left_out(change.on)
    }
  }

  none
}

fn booking_problem(booking: Booking, authorities: [Authority]) -> Problem? {
  if booking.holders().is_empty() { return :no_guest }
  if booking.check_out is some(date) and date <= booking.check_in { return :no_nights }
  if booking.check_out is none and booking.rent is :total(_) { return :total_without_check_out }

  for change in booking.room_changes {
    if change.on <= booking.check_in or (booking.check_out is some(date) and date <= change.on) {
      return :room_change_outside(change.on)
    }
  }

  if booking.tax_collected is some(collected) {
    for name, _ in collected {
      if not authorities.any(authority => authority.name == name) {
        return :unknown_authority(name)
      }
    }
  }

  repeated_date(booking.room_changes.map(change => change.on))
}

fn agreement_problem(agreement: Agreement, holders: Set<Party>) -> Problem? {
  if agreement.check_out <= agreement.check_in { return :no_nights }

  // A misspelled name would otherwise cost the guest the exemption, with no warning.
  if not holders.has(agreement.signed_by) { return :no_bookings_for(agreement.signed_by) }

  none
}

fn payment_problem(payment: Payment, authorities: [Authority], payers: Set<Party>) -> Problem? {
  if not authorities.any(authority => authority.name == payment.authority) {
    return :unknown_authority(payment.authority)
  }

  if not payers.has(payment.payer) { return :not_a_payer(payment.payer) }
  if payment.amount == 0 { return :zero_amount }

  none
}

fn repeated_date(dates: [Date]) -> Problem? {
  var seen = Set<Date>()
  for date in dates {
    if not seen.add(date) { return :two_changes_on(date) }
  }

  none
}
