// Checks the library against a front desk, which writes whole bills and knows no night's tax.
import ../authority { Authority, RateChange }
import ../book { Book, Rent }
import ../helpers/samples { account, book_for, booking, day, state }
import ../money { Percent, Usd }
import ../nights { Night }

type Nights = Int where 1 <= it <= 60
type Rate { percent: Percent, per_night: Cents }
type Cents = Int where 0 <= it <= 999

// One guest, who checks in on day 1. The rate changes on the day `change_on`.
type Desk { rent: Rent, nights: Nights, rate: Rate, change_on: Nights, later_rate: Rate }

fn Desk.book(self) -> Book {
  change = RateChange {
    on: day(@change_on),
    percent: @later_rate.percent,
    per_night: Usd.units(@later_rate.per_night),
  }

  authority = Authority {
    ..state,
    percent: @rate.percent,
    per_night: Usd.units(@rate.per_night),
    rate_changes: [change],
  }

  book_for(authority, [booking("Ann", "4", 1, 1 + @nights, @rent)])
}

fn Desk.rate_of(self, night: Night) -> Rate {
  if night.date < day(@change_on) { @rate } else { @later_rate }
}

// The tax that the desk takes for a guest's first nights.
fn Desk.takes(self, nights: [Night]) -> Usd {
  nights_in_a_bill = match @rent {
    :nightly(_) => 1
    :weekly(_) => 7
    :total(_) => @nights
  }

  var taken: Usd = 0
  for bill in nights.chunks(nights_in_a_bill) {
    exact = bill.sum(night => night.rent.units * @rate_of(night).percent.units)
    taken += Usd.from_ratio(exact, 100_000_000, :half_up) else panic("that's an amount")
    taken += Usd.units(bill.sum(night => @rate_of(night).per_night))
  }

  taken
}

test "the full taxes of any first nights are what the desk takes" (desk: Desk, as_of: Nights) {
  taxed = account(desk.book(), as_of).nights
  for count in 1..=taxed.size {
    expect taxed[..count].sum(it => it.full_tax) == desk.takes(taxed[..count].map(it => it.night))
  }
}

test "a long stay gets back just what the desk took" (desk: Desk) {
  result = account(desk.book())
  charged = result.nights.first_items(30).map(it => it.night)
  expect result.refunds.sum(it => it.amount)
    == if desk.nights < 30 { 0 } else { desk.takes(charged) }
}
