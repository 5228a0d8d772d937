// The totals for each of an authority's filing periods.
//
// A night goes in its own period as it was charged at the time. If it's later credited or taxable
// again, that goes in the period in which it happens, so a return that was filed stays right.
part proofs/filings

import json { Json }
import time { Date, YearMonth }
import ./authority { Frequency }
import ./credits { CreditTiming }
import ./money { Usd }
import ./night_tax { NightTax }
import ./payments { NumberedPayment }

pub data Filing {
  first_day: Date,
  last_day: Date,
  rent: Usd = 0,
  taxable_rent: Usd = 0,   // after adjustments for earlier nights, so it may be negative
  charged: Usd = 0,        // the tax on this period's nights
  credited: Usd = 0,       // the tax on refundable nights whose credit is taken in this period
  taxable_again: Usd = 0,  // the tax on agreed nights whose stay fell short in this period
  tax_due: Usd = 0,        // charged - credited + taxable_again
  collected: Usd = 0,
  refunded: Usd = 0,  // what fell due, paid or not
  refunds_paid: Usd = 0,
  back_tax_paid: Usd = 0,
  brought_forward: Usd = 0,  // the credit that earlier periods couldn't use
  to_pay: Usd = 0,           // what to send with the return
  carried_forward: Usd = 0,
}

pub Filing is Json

pub spec fn Filing.covers(self, date: Date) -> Bool { @first_day <= date <= @last_day }

// Whether it's a whole month, quarter or year of the calendar.
pub spec fn Filing.is_calendar_period(self, frequency: Frequency) -> Bool {
  has_right_months = match frequency {
    :monthly => @last_day.month == @first_day.month
    :quarterly => @first_day.month is 1 | 4 | 7 | 10 and @last_day.month == @first_day.month + 2
    :yearly => @first_day.month == 1 and @last_day.month == 12
  }

  has_right_months
    and @first_day.year == @last_day.year
    and @first_day.day == 1
    and @last_day == @last_day.year_month().last_day()
}

// Whether each column has just the amounts that are dated in the period.
internal spec fn Filing.adds_up(self, nights: [NightTax], timing: CreditTiming) -> Bool {
  opaque
  days = (@first_day, @last_day)
  @rent == stayed(nights, days, it => it.night.rent)
    and @charged
      == stayed(nights, days, it => if it.status.was_charged() { it.full_tax } else { 0 })
    and @collected == stayed(nights, days, it => it.collected)
    and @credited == credited(nights, timing, days, it => it.full_tax)
    and @taxable_again
      == settled(nights, days, it => if it.status is :taxable_again(_) { it.full_tax } else { 0 })
    and @refunded == settled(nights, days, it => it.refund)
    and @tax_due == @charged - @credited + @taxable_again
    and @taxable_rent
      == stayed(nights, days, it => if it.status.was_charged() { it.night.rent } else { 0 })
        - credited(nights, timing, days, it => it.night.rent)
        + settled(nights, days, it => if it.status is :taxable_again(_) {
          it.night.rent
        } else {
          0
        })
}

// Adds up the nights that were stayed between two days, inclusive.
spec fn stayed(nights: [NightTax], days: (Date, Date), amount_of: fn(NightTax) -> Usd) -> Usd {
  nights.sum(taxed => if days.0 <= taxed.night.date <= days.1 { amount_of(taxed) } else { 0 })
}

// Adds up the nights that were settled between two days, inclusive.
spec fn settled(nights: [NightTax], days: (Date, Date), amount_of: fn(NightTax) -> Usd) -> Usd {
  nights.sum(taxed => if days.0 <= taxed.settled_on() <= days.1 { amount_of(taxed) } else { 0 })
}

// Adds up the nights that were credited between two days, inclusive.
spec fn credited(
  nights: [NightTax],
  timing: CreditTiming,
  days: (Date, Date),
  amount_of: fn(NightTax) -> Usd,
) -> Usd {
  nights.sum(taxed => if timing.date_for(taxed) is some(date) and days.0 <= date <= days.1 {
    amount_of(taxed)
  } else {
    0
  })
}

// Whether each period shows just the payments that are dated in it.
pub spec fn show_payments(
  filings: [Filing],
  paid_out: [NumberedPayment],
  taken_in: [NumberedPayment],
) -> Bool {
  opaque
  every filing in filings {
    days = (filing.first_day, filing.last_day)
    filing.refunds_paid == paid_during(paid_out, days)
      and filing.back_tax_paid == paid_during(taken_in, days)
  }
}

spec fn paid_during(payments: [NumberedPayment], days: (Date, Date)) -> Usd {
  payments.sum(it => if days.0 <= it.payment.on <= days.1 { it.payment.amount } else { 0 })
}

// Whether each period starts with the credit that the one before left, and uses all that it can.
pub spec fn carry_credit(filings: [Filing]) -> Bool {
  every index, filing in filings {
    filing.brought_forward == (filings.get(index - 1)?.carried_forward else 0)
      and filing.to_pay - filing.carried_forward == filing.tax_due - filing.brought_forward
      and min(filing.to_pay, filing.carried_forward) == 0
  }
}

// All that's sent, less the credit that's left.
pub spec fn net_to_pay(filings: [Filing]) -> Usd {
  filings.sum(filing => filing.to_pay) - (filings.last()?.carried_forward else 0)
}

// Whether every amount is in the right column of the right period, the periods are in order and
// never overlap, and no day since the first night is left out.
pub spec fn are_totals_of(
  filings: [Filing],
  frequency: Frequency,
  nights: [NightTax],
  timing: CreditTiming,
  as_of: Date,
) -> Bool {
  every filing in filings {
    filing.is_calendar_period(frequency) and filing.adds_up(nights, timing)
  }
    and every later in 0..filings.size {
      every earlier in 0..later { filings[earlier].last_day < filings[later].first_day }
    }
    and every taxed in nights {
      every date: Date {
        if taxed.night.date <= date <= as_of {
          any filing in filings { filing.covers(date) }
        }
      }
    }
}

// Returns every period from that of the first night to that of `as_of`, even one with no guests.
pub fn list(
  frequency: Frequency,
  nights: [NightTax],
  timing: CreditTiming,
  paid_out: [NumberedPayment],
  taken_in: [NumberedPayment],
  as_of: Date,
) -> List<Filing> {
  claim are_totals_of(result, frequency, nights, timing, as_of)
  claim show_payments(result, paid_out, taken_in) and carry_credit(result)
  claim result.sum(filing => filing.tax_due)
    == nights.sum(taxed => taxed.tax) + timing.waiting(nights)
  claim result.sum(filing => filing.refunded) == nights.sum(taxed => taxed.refund)

  // No credit is lost, or used twice.
  claim net_to_pay(result) == result.sum(filing => filing.tax_due)

  refunds_paid = paid_by_period(frequency, paid_out)
  back_tax_paid = paid_by_period(frequency, taken_in)
  var filings = totals(frequency, nights, timing, as_of), credit: Usd = 0
  spec before = filings
  for index, edit filing in filings {
    invariant every at, it in filings { it.has_totals_of(before[at]) }
    invariant credit == (filings.get(index - 1)?.carried_forward else 0)
    invariant carry_credit(filings[..index])
    invariant every it in filings[..index] {
      it.refunds_paid == paid_during(paid_out, (it.first_day, it.last_day))
        and it.back_tax_paid == paid_during(taken_in, (it.first_day, it.last_day))
    }

    invariant filings[..index].sum(it => it.to_pay) - credit
      == filings[..index].sum(it => it.tax_due)

    period = period_of(frequency, filing.first_day)
    proof period_has_its_days(filing, frequency, paid_out)
    proof period_has_its_days(filing, frequency, taken_in)
    filing.refunds_paid = refunds_paid.get(period) else 0
    filing.back_tax_paid = back_tax_paid.get(period) else 0
    filing.brought_forward = credit
    filing.to_pay = max(filing.tax_due - credit, 0)
    filing.carried_forward = max(credit - filing.tax_due, 0)
    credit = filing.carried_forward
  }

  proof totals_are_kept(before, filings, frequency, nights, timing, as_of)
  filings
}

fn paid_by_period(frequency: Frequency, payments: [NumberedPayment]) -> Map<Int, Usd> {
  claim every period: Int {
    (result.get(period) else 0) == paid_in_period(payments, frequency, period)
  }

  var paid = Map<Int, Usd>()
  for it in payments {
    paid.get_or_insert(period_of(frequency, it.payment.on), 0) += it.payment.amount
  }

  paid
}

// Returns the periods with just the figures that come from the nights.
fn totals(
  frequency: Frequency,
  nights: [NightTax],
  timing: CreditTiming,
  as_of: Date,
) -> List<Filing> {
  // Over all the periods, each night's tax and refund are filed exactly once, and so is its credit
  // unless that's waiting.
  claim result.sum(filing => filing.tax_due)
    == nights.sum(taxed => taxed.tax) + timing.waiting(nights)
  claim result.sum(filing => filing.refunded) == nights.sum(taxed => taxed.refund)

  claim are_totals_of(result, frequency, nights, timing, as_of)

  first = nights.map(taxed => period_of(frequency, taxed.night.date)).min() else return []
  count = period_of(frequency, as_of) - first + 1
  var filings = List.filled_by(count, offset => empty_filing(frequency, first + offset))
  for index, taxed in nights {
    invariant every at, filing in filings { filing.is_numbered(frequency, first + at) }
    invariant every filing in filings { filing.adds_up(nights[..index], timing) }
    invariant filings.sum(filing => filing.tax_due)
      == nights[..index].sum(it => it.tax) + timing.waiting(nights[..index])
    invariant filings.sum(filing => filing.refunded) == nights[..index].sum(it => it.refund)

    spec before = filings
    stayed_in = period_of(frequency, taxed.night.date) - first
    settled_in = period_of(frequency, taxed.settled_on()) - first
    filings[stayed_in].add_night(taxed)
    filings[settled_in].add_outcome(taxed)
    if timing.date_for(taxed) is some(date) {
      filings[period_of(frequency, date) - first].add_credit(taxed)
    }

    prove every at, filing in filings { filing.adds_up(nights[..index + 1], timing) } by {
      prove before[at].covers(taxed.night.date) == (at == stayed_in)
      prove before[at].covers(taxed.settled_on()) == (at == settled_in)
      prove if timing.date_for(taxed) is some(date) {
        before[at].covers(date) == (at == period_of(frequency, date) - first)
      }

      one_more_night(before[at], filing, nights, timing, index)
    }
  }

  prove every taxed in nights {
    every date: Date {
      if taxed.night.date <= date <= as_of {
        filings.get(period_of(frequency, date) - first) is some(filing) and filing.covers(date)
      }
    }
  }

  filings
}

// Periods follow the calendar, and are numbered from the start of the year 0.
fn period_of(frequency: Frequency, date: Date) -> Int {
  (date.year * 12 + date.month - 1) / frequency.months
}

fn empty_filing(frequency: Frequency, period: Int) -> Filing {
  claim result.is_numbered(frequency, period)
  claim every timing: CreditTiming { result.adds_up([], timing) }

  months_before = period * frequency.months
  year = months_before / 12
  Filing {
    first_day: YearMonth { year, month: months_before % 12 + 1 }.first_day(),
    last_day: YearMonth { year, month: months_before % 12 + frequency.months }.last_day(),
  }
}

fn Filing.add_night(edit self, taxed: NightTax) {
  @rent += taxed.night.rent
  @collected += taxed.collected
  if taxed.status.was_charged() {
    @taxable_rent += taxed.night.rent
    @charged += taxed.full_tax
    @tax_due += taxed.full_tax
  }
}

fn Filing.add_outcome(edit self, taxed: NightTax) {
  @refunded += taxed.refund
  if taxed.status is :taxable_again(_) {
    @taxable_rent += taxed.night.rent
    @taxable_again += taxed.full_tax
    @tax_due += taxed.full_tax
  }
}

fn Filing.add_credit(edit self, taxed: NightTax) {
  @taxable_rent -= taxed.night.rent
  @credited += taxed.full_tax
  @tax_due -= taxed.full_tax
}
