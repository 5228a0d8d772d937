// Helpers that several modules' tests share.
import time { Date }
import ../authority { Authority, Exemption }
import ../book { Agreement, Booking, Party, Payment }
import ../money { Amount }

// Counts from the start of 2027, so day(1) is January 1 and day(32) is February 1.
pub fn day(number: Int) -> Date {
  Date { year: 2027, month: 1, day: 1 }.plus_days(number - 1) else panic("that's a date")
}

// A booking at $80 a night, from the day `check_in` until the day `check_out`.
pub fn booking(guest: Str, room: Str, check_in: Int, check_out: Int) -> Booking {
  Booking { guest, room, check_in: day(check_in), check_out: day(check_out), rent: :nightly(80) }
}

// The same, paid for by the company Acme.
pub fn acme_booking(guest: Str, room: Str, check_in: Int, check_out: Int) -> Booking {
  Booking { ..booking(guest, room, check_in, check_out), paid_by: :company("Acme") }
}

// An agreement that's signed on arrival.
pub fn agreement(signed_by: Party, check_in: Int, check_out: Int) -> Agreement {
  Agreement {
    signed_by,
    signed_on: day(check_in),
    check_in: day(check_in),
    check_out: day(check_out),
  }
}

// A refund of the state's tax that's paid on the day `on`.
pub fn refund(payer: Party, on: Int, amount: Amount) -> Payment {
  Payment { on: day(on), authority: "State", payer, kind: :refund, amount }
}

// Allows everything once a stay reaches 30 nights.
pub const state_rule = Exemption {
  after_nights: 30,
  refunds_earlier_nights: true,
  honors_agreements: true,
  counts_company_rooms: true,
}

pub const rule_without_refunds = Exemption { ..state_rule, refunds_earlier_nights: false }

// Takes $5 on a night at $80.
pub const state = Authority {
  name: "State",
  percent: 6.25,
  filing: :monthly,
  exemption: state_rule,
}

pub const state_without_refunds = Authority { ..state, exemption: rule_without_refunds }

// Takes $4 on a night at $80, stops after 10 nights, and allows nothing else.
pub const town = Authority {
  name: "Town",
  percent: 5,
  filing: :quarterly,
  exemption: Exemption {
    after_nights: 10,
    refunds_earlier_nights: false,
    honors_agreements: false,
    counts_company_rooms: false,
  },
}
