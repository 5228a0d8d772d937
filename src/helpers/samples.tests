// The dates, authorities and entries that the examples are made of. A booking or an agreement
// always takes its check-in and its check-out, as in the book.
import time { Date }
import ../../lodging_tax { Account, assess }
import ../authority { Authority, Exemption }
import ../book { Agreement, Book, Booking, Party, Payment, Rent }
import ../money { Amount, Usd }
import ../stays { Stay }

// Counts from the start of 2027, so day(1) is January 1 and day(32) is February 1.
pub fn day(number: Int) -> Date {
  Date { year: 2027, month: 1, day: 1 }.plus_days(number - 1) else panic("that's a date")
}

// These give the number of a day, so february(1) is 32.
pub fn february(date: Int) -> Int { 31 + date }
pub fn march(date: Int) -> Int { 59 + date }
pub fn april(date: Int) -> Int { 90 + date }

// Allows everything once a stay reaches 30 nights.
pub const state_rule = Exemption {
  after_nights: 30,
  refunds_earlier_nights: true,
  honors_agreements: true,
  counts_company_rooms: true,
}

pub const rule_without_refunds = Exemption { ..state_rule, refunds_earlier_nights: false }

// Takes $5 on a night at $80.
pub const state = Authority {
  name: "State",
  percent: 6.25,
  filing: :monthly,
  exemption: state_rule,
}

pub const state_without_refunds = Authority { ..state, exemption: rule_without_refunds }

// Takes $4 on a night at $80, stops after 10 nights, and allows nothing else.
pub const town = Authority {
  name: "Town",
  percent: 5,
  filing: :quarterly,
  exemption: Exemption {
    after_nights: 10,
    refunds_earlier_nights: false,
    honors_agreements: false,
    counts_company_rooms: false,
  },
}

// Has the state's rule, and takes $3.20 on a night at $80.
pub const city = Authority { ..state, name: "City", percent: 4 }

pub const ann: Party = :person("Ann")
pub const dee: Party = :person("Dee")
pub const acme: Party = :company("Acme")

// With no `check_out`, the guest is still here.
pub fn booking(
  guest: Str,
  room: Str,
  check_in: Int,
  check_out: Int?,
  rent: Rent = :nightly(80),
) -> Booking {
  Booking { guest, room, check_in: day(check_in), check_out: check_out.map(day), rent }
}

// A booking that Acme pays for.
pub fn acme_booking(guest: Str, room: Str, check_in: Int, check_out: Int?) -> Booking {
  Booking { ..booking(guest, room, check_in, check_out), paid_by: acme }
}

pub fn with_collected(entry: Booking, authority: Authority, amount: Amount) -> Booking {
  Booking { ..entry, tax_collected: Map.of_pairs([(authority.name, amount)]) }
}

// An agreement that's signed on arrival.
pub fn agreement(signed_by: Party, check_in: Int, check_out: Int) -> Agreement {
  Agreement {
    signed_by,
    signed_on: day(check_in),
    check_in: day(check_in),
    check_out: day(check_out),
  }
}

// A refund of the state's tax that's paid on the day `on`.
pub fn refund(payer: Party, on: Int, amount: Amount) -> Payment {
  Payment { on: day(on), authority: "State", payer, kind: :refund, amount }
}

// The same for back tax.
pub fn back_tax(payer: Party, on: Int, amount: Amount) -> Payment {
  Payment { ..refund(payer, on, amount), kind: :back_tax }
}

// A book with just one authority.
pub fn book_for(
  authority: Authority,
  bookings: [Booking],
  agreements: [Agreement] = [],
  payments: [Payment] = [],
) -> Book {
  Book { authorities: [authority], bookings, agreements, payments }
}

// The account of the book's first authority.
pub fn account(book: Book, as_of: Int = april(30)) -> Account {
  assess(book, day(as_of)).accounts[0]
}

pub fn total_tax(result: Account) -> Usd { result.nights.sum(taxed => taxed.tax) }
pub fn total_refunds(result: Account) -> Usd { result.nights.sum(taxed => taxed.refund) }

// Why the book is refused, or else "ok".
pub fn verdict(book: Book, as_of: Int = april(30)) -> Text {
  _ = account(book, as_of) catch mistake { return "{mistake}" }
  "ok"
}

// A stay with these first and last nights, for the rules that are given stays and not a book.
pub fn stay(first: Int, last: Int, holder: Party = ann, rank: Size = 0) -> Stay {
  Stay { holder, rank, first: day(first).day_number(), last: day(last).day_number() }
}
