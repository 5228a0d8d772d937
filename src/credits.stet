// Says when the motel may take credit for the tax on a night that has become refundable.
import time { Date }
import ./authority { Authority }
import ./book { Party }
import ./money { Usd }
import ./night_tax { NightTax }
import ./payments { NumberedPayment, paid_through }
import ./running_totals { Posting }

// `paid_off` has the date on which each refundable night's refund was paid in full.
pub type CreditTiming = when_due | when_paid(paid_off: Map<RefundKey, Date>)

// A night's place in the order in which payments settle its payer's refunds: line by line, then
// oldest first, and then in the book's order.
pub data Place { due_on: Date, night: Date, booking: Size }

pub Place is Ordered

fn place_of(taxed: NightTax) -> Place {
  Place { due_on: taxed.settled_on(), night: taxed.night.date, booking: taxed.night.booking }
}

// The code and the claims share `place_of`, so this says what its order is.
claim every pair: (NightTax, NightTax) {
  (one, other) = pair
  (place_of(one) <= place_of(other))
    == if one.settled_on() != other.settled_on() {
      one.settled_on() < other.settled_on()
    } else if one.night.date != other.night.date {
      one.night.date < other.night.date
    } else {
      one.night.booking <= other.night.booking
    }
}

// Says which night's refund is meant.
pub data RefundKey { payer: Party, place: Place }

fn key_of(taxed: NightTax) -> RefundKey {
  claim result.payer == taxed.night.payer and result.place == place_of(taxed)

  RefundKey { payer: taxed.night.payer, place: place_of(taxed) }
}

pub spec fn CreditTiming.follows(
  self,
  authority: Authority,
  nights: [NightTax],
  paid_out: [NumberedPayment],
) -> Bool {
  waits = authority.exemption is some(rule) and rule.credits_when_paid
  match self {
    :when_due => not waits
    :when_paid(paid_off) => waits and are_paid_off_on(paid_off, nights, paid_out)
  }
}

spec fn are_paid_off_on(
  dates: Map<RefundKey, Date>,
  nights: [NightTax],
  paid_out: [NumberedPayment],
) -> Bool {
  opaque
  every taxed in nights {
    if taxed.status is :refundable(_) and taxed.refund > 0 {
      is_paid_off_on(dates.get(key_of(taxed)), taxed, nights, paid_out)
    }
  }
}

// Whether it's the first date by which the night's refund was due, and its payer's payments covered
// it and those before it. If there's no such day, it has to be none.
spec fn is_paid_off_on(
  paid_off: Date?,
  taxed: NightTax,
  nights: [NightTax],
  paid_out: [NumberedPayment],
) -> Bool {
  payer = taxed.night.payer
  every date: Date {
    (paid_off is some(first) and first <= date)
      == (taxed.settled_on() <= date
        and paid_through(paid_out, payer, date) >= refunds_through(nights, payer, place_of(taxed)))
  }
}

spec fn refunds_through(nights: [NightTax], payer: Party, place: Place) -> Usd {
  nights.sum(it => if it.night.payer == payer and place_of(it) <= place { it.refund } else { 0 })
}

// The tax on the refundable nights that haven't been credited.
pub spec fn CreditTiming.waiting(self, nights: [NightTax]) -> Usd {
  nights.sum(it => if it.status is :refundable(_) and @date_for(it) is none {
    it.full_tax
  } else {
    0
  })
}

pub fn timing(
  authority: Authority,
  nights: [NightTax],
  paid_out: [NumberedPayment],
) -> CreditTiming {
  claim result.follows(authority, nights, paid_out)

  if authority.exemption?.credits_when_paid != true { return :when_due }
  :when_paid(paid_off_dates(nights, paid_out))
}

// Returns none if the night isn't refundable, or if its credit is still waiting.
pub fn CreditTiming.date_for(self, taxed: NightTax) -> Date? {
  // The claims about filings call this too, so it has a claim of its own.
  claim match taxed.status {
    :refundable(since) if self is :when_due or taxed.refund == 0 => result == since
    :refundable(_) => self is :when_paid(paid_off) and result == paid_off.get(key_of(taxed))
    else => result is none
  }

  :refundable(since) = taxed.status else return none
  match self {
    :when_paid(paid_off) if taxed.refund > 0 => paid_off.get(key_of(taxed))
    :when_paid(_) | :when_due => since
  }
}

fn paid_off_dates(nights: [NightTax], paid_out: [NumberedPayment]) -> Map<RefundKey, Date> {
  claim are_paid_off_on(result, nights, paid_out)

  due = running_totals.add_up(refunds_by_place(nights), refund => refund)
  paid = running_totals.add_up(paid_out, it => Posting {
    payer: it.payment.payer,
    at: it.payment.on,
    amount: it.payment.amount,
  })

  // Naming what the two totals are keeps the search short.
  prove every key: RefundKey {
    due.through(key.payer, key.place) == refunds_through(nights, key.payer, key.place)
  }

  prove every payer: Party {
    every date: Date {
      paid.through(payer, date) == paid_through(paid_out, payer, date)
    }
  }

  var dates = Map<RefundKey, Date>()
  for index, taxed in nights {
    invariant every key, date in dates {
      paid.reaches(key.payer, due.through(key.payer, key.place)) is some(first)
        and date == max(first, key.place.due_on)
    }

    invariant every done in nights[..index] {
      if done.status is :refundable(_) and done.refund > 0 {
        is_paid_off_on(dates.get(key_of(done)), done, nights, paid_out)
      }
    }

    if taxed.status is not :refundable(_) or taxed.refund == 0 { continue }

    key = key_of(taxed)
    if paid.reaches(key.payer, due.through(key.payer, key.place)) is some(date) {
      // A payment that's too early is only refused once the accounts are made, so it can get here.
      dates[key] = max(date, key.place.due_on)
    }
  }

  dates
}

fn refunds_by_place(nights: [NightTax]) -> List<Posting<Place>> {
  claim every payer: Party {
    every place: Place {
      result.sum(it => it.amount_through(payer, place)) == refunds_through(nights, payer, place)
    }
  }

  var refunds = List<Posting<Place>>()
  for index, taxed in nights {
    invariant every payer: Party {
      every place: Place {
        refunds.sum(it => it.amount_through(payer, place))
          == refunds_through(nights[..index], payer, place)
      }
    }

    if taxed.refund == 0 { continue }
    refunds.push(Posting { payer: taxed.night.payer, at: place_of(taxed), amount: taxed.refund })
  }

  refunds.sort_by(refund => refund.at)
  refunds
}
