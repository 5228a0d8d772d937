// The totals for each of an authority's filing periods.
//
// A night goes in its own period as it was charged at the time. If it's later refunded or taxable
// again, that goes in the period in which it happens, so a return that was filed stays right.
import json { Json }
import time { Date, YearMonth }
import ./authority { Frequency }
import ./money { Usd }
import ./night_tax { NightTax }

pub data Filing {
  first_day: Date,
  last_day: Date,
  rent: Usd = 0,
  taxable_rent: Usd = 0,   // after adjustments for earlier nights, so it may be negative
  charged: Usd = 0,        // the tax on this period's nights
  credited: Usd = 0,       // the tax on charged nights that became refundable in this period
  taxable_again: Usd = 0,  // the tax on agreed nights whose stay fell short in this period
  tax_due: Usd = 0,        // charged - credited + taxable_again
  collected: Usd = 0,
  refunded: Usd = 0,
}

pub Filing is Json

// Returns every period from that of the first night to that of `as_of`, even one with no guests.
pub fn totals(frequency: Frequency, nights: [NightTax], as_of: Date) -> List<Filing> {
  // Over all the periods, each night's tax and refund are filed exactly once.
  claim result.sum(filing => filing.tax_due) == nights.sum(taxed => taxed.tax)
  claim result.sum(filing => filing.refunded) == nights.sum(taxed => taxed.refund)

  first = nights.map(taxed => period_of(frequency, taxed.night.date)).min() else return []
  count = period_of(frequency, as_of) - first + 1
  var filings = List.filled_by(count, offset => empty_filing(frequency, first + offset))
  for taxed in nights {
    filings[period_of(frequency, taxed.night.date) - first].add_night(taxed)
    filings[period_of(frequency, taxed.settled_on()) - first].add_outcome(taxed)
  }

  filings
}

// Periods follow the calendar, and are numbered from the start of the year 0.
fn period_of(frequency: Frequency, date: Date) -> Int {
  (date.year * 12 + date.month - 1) / frequency.months
}

fn empty_filing(frequency: Frequency, period: Int) -> Filing {
  months_before = period * frequency.months
  year = months_before / 12
  Filing {
    first_day: YearMonth { year, month: months_before % 12 + 1 }.first_day(),
    last_day: YearMonth { year, month: months_before % 12 + frequency.months }.last_day(),
  }
}

fn Filing.add_night(edit self, taxed: NightTax) {
  @rent += taxed.night.rent
  @collected += taxed.collected
  if taxed.status.was_charged() {
    @taxable_rent += taxed.night.rent
    @charged += taxed.full_tax
    @tax_due += taxed.full_tax
  }
}

fn Filing.add_outcome(edit self, taxed: NightTax) {
  @refunded += taxed.refund
  match taxed.status {
    :refundable(_) => {
      @taxable_rent -= taxed.night.rent
      @credited += taxed.full_tax
      @tax_due -= taxed.full_tax
    }
    :taxable_again(_) => {
      @taxable_rent += taxed.night.rent
      @taxable_again += taxed.full_tax
      @tax_due += taxed.full_tax
    }
    :taxable | :exempt | :exempt_for_now | :exempt_as_agreed(_) => {}
  }
}
