part of filings

// Whether its days are just those that `period_of` gives this number.
spec fn Filing.is_numbered(self, frequency: Frequency, period: Int) -> Bool {
  @is_calendar_period(frequency)
    and every date: Date { (date < @first_day) == (period_of(frequency, date) < period) }
    and every date: Date { (date > @last_day) == (period_of(frequency, date) > period) }
}

spec fn only_if(condition: Bool, amount: Usd) -> Usd {
  if condition { amount } else { 0 }
}

// A filing still adds up once each column has gained its part of the night at `index`.
proof fn one_more_night(before: Filing, after: Filing, nights: [NightTax], index: Size) {
  require index < nights.size and before.adds_up(nights[..index])

  spec taxed = nights[index]
  spec is_stayed = before.covers(taxed.night.date)
  spec is_settled = before.covers(taxed.settled_on())
  spec is_charged = is_stayed and taxed.status.was_charged()
  spec is_credited = is_settled and taxed.status is :refundable(_)
  spec is_owed = is_settled and taxed.status is :taxable_again(_)

  require after.first_day == before.first_day and after.last_day == before.last_day
  require after.rent == before.rent + only_if(is_stayed, taxed.night.rent)
  require after.collected == before.collected + only_if(is_stayed, taxed.collected)
  require after.refunded == before.refunded + only_if(is_settled, taxed.refund)
  require after.charged == before.charged + only_if(is_charged, taxed.full_tax)
  require after.credited == before.credited + only_if(is_credited, taxed.full_tax)
  require after.taxable_again == before.taxable_again + only_if(is_owed, taxed.full_tax)
  require after.tax_due == after.charged - after.credited + after.taxable_again
  require after.taxable_rent
    == before.taxable_rent
      + only_if(is_charged, taxed.night.rent)
      - only_if(is_credited, taxed.night.rent)
      + only_if(is_owed, taxed.night.rent)

  claim after.adds_up(nights[..index + 1])
}
