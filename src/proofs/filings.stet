part of filings

// Whether its days are just those that `period_of` gives this number.
spec fn Filing.is_numbered(self, frequency: Frequency, period: Int) -> Bool {
  @is_calendar_period(frequency)
    and every date: Date { (date < @first_day) == (period_of(frequency, date) < period) }
    and every date: Date { (date > @last_day) == (period_of(frequency, date) > period) }
}

spec fn only_if(condition: Bool, amount: Usd) -> Usd {
  if condition { amount } else { 0 }
}

// A filing still adds up once each column has gained its part of the night at `index`.
proof fn one_more_night(
  before: Filing,
  after: Filing,
  nights: [NightTax],
  timing: CreditTiming,
  index: Size,
) {
  require index < nights.size and before.adds_up(nights[..index], timing)

  spec taxed = nights[index]
  spec is_stayed = before.covers(taxed.night.date)
  spec is_settled = before.covers(taxed.settled_on())
  spec is_charged = is_stayed and taxed.status.was_charged()
  spec is_credited = timing.date_for(taxed) is some(date) and before.covers(date)
  spec is_owed = is_settled and taxed.status is :taxable_again(_)

  require after.first_day == before.first_day and after.last_day == before.last_day
  require after.rent == before.rent + only_if(is_stayed, taxed.night.rent)
  require after.collected == before.collected + only_if(is_stayed, taxed.collected)
  require after.refunded == before.refunded + only_if(is_settled, taxed.refund)
  require after.charged == before.charged + only_if(is_charged, taxed.full_tax)
  require after.credited == before.credited + only_if(is_credited, taxed.full_tax)
  require after.taxable_again == before.taxable_again + only_if(is_owed, taxed.full_tax)
  require after.tax_due == after.charged - after.credited + after.taxable_again
  require after.taxable_rent
    == before.taxable_rent
      + only_if(is_charged, taxed.night.rent)
      - only_if(is_credited, taxed.night.rent)
      + only_if(is_owed, taxed.night.rent)

  claim after.adds_up(nights[..index + 1], timing)
}

spec fn paid_in_period(payments: [NumberedPayment], frequency: Frequency, period: Int) -> Usd {
  payments.sum(it => if period_of(frequency, it.payment.on) == period {
    it.payment.amount
  } else {
    0
  })
}

proof fn period_has_its_days(filing: Filing, frequency: Frequency, payments: [NumberedPayment]) {
  require filing.is_calendar_period(frequency)

  spec period = period_of(frequency, filing.first_day)

  claim paid_in_period(payments, frequency, period)
    == paid_during(payments, (filing.first_day, filing.last_day))
}

// Whether they have the same days, and the same figures from the nights.
spec fn Filing.has_totals_of(self, other: Filing) -> Bool {
  self == Filing {
    ..other,
    refunds_paid: @refunds_paid,
    back_tax_paid: @back_tax_paid,
    brought_forward: @brought_forward,
    to_pay: @to_pay,
    carried_forward: @carried_forward,
  }
}

proof fn totals_are_kept(
  before: [Filing],
  after: [Filing],
  frequency: Frequency,
  nights: [NightTax],
  timing: CreditTiming,
  as_of: Date,
) {
  require are_totals_of(before, frequency, nights, timing, as_of)
  require after.size == before.size and every at, it in after { it.has_totals_of(before[at]) }

  claim are_totals_of(after, frequency, nights, timing, as_of)
  claim after.sum(it => it.tax_due) == before.sum(it => it.tax_due)
  claim after.sum(it => it.refunded) == before.sum(it => it.refunded)
}
