// Adds up nights into the sums that change hands between the motel and those who paid.
import json { Json }
import time { Date }
import ./book { Party }
import ./money { Usd }
import ./night_tax { NightTax }

// What falls due on one day, to or from one payer, for one authority's tax.
pub data Settlement {
  payer: Party,
  due_on: Date,
  amount: Usd,
  nights: Size,  // how many it's for
  first_night: Date,
  last_night: Date,
  paid: Usd = 0,  // how much of the amount the payments have settled
}

pub Settlement is Json

// Returns what the motel owes, in order of date.
pub fn refunds(nights: [NightTax]) -> List<Settlement> {
  // No refund is more than its payer paid on the nights that it's for.
  claim every refund in result {
    refund.amount <= total_due(nights, (refund.payer, refund.due_on), paid_on_exempt)
  }

  // Each payer gets their own nights' refunds, on the day that those fall due.
  claim settles(result, nights, refund_of) and are_in_order(result)

  // No night's refund is lost, or paid twice.
  claim result.sum(refund => refund.amount) == nights.sum(taxed => taxed.refund)

  settle(nights, taxed => taxed.refund)
}

// Returns what's owed to the motel for broken agreements, in order of date.
pub fn back_taxes(nights: [NightTax]) -> List<Settlement> {
  // A payer is asked for just the unpaid tax on their own nights that are taxable again.
  claim settles(result, nights, unpaid_tax) and are_in_order(result)

  settle(nights, taxed => taxed.back_tax())
}

pub spec fn refund_of(taxed: NightTax) -> Usd { taxed.refund }

pub spec fn unpaid_tax(taxed: NightTax) -> Usd {
  if taxed.status is :taxable_again(_) { max(taxed.tax - taxed.collected, 0) } else { 0 }
}

// Each settlement is all that's due for its payer and date, and together they leave nothing out.
pub spec fn settles(
  settlements: [Settlement],
  nights: [NightTax],
  amount_of: fn(NightTax) -> Usd,
) -> Bool {
  settlements.all_distinct(settlement => (settlement.payer, settlement.due_on))
    and every settlement in settlements {
      settlement.amount == total_due(nights, (settlement.payer, settlement.due_on), amount_of)
    }
    and settlements.sum(settlement => settlement.amount) == nights.sum(amount_of)
}

// Whether they're in order of date, and each is for at least a cent.
pub spec fn are_in_order(settlements: [Settlement]) -> Bool {
  every later, settlement in settlements {
    settlement.amount > 0
      and every earlier in 0..later { settlements[earlier].due_on <= settlement.due_on }
  }
}

pub spec fn paid_on_exempt(taxed: NightTax) -> Usd {
  if taxed.status.is_exempt_for_good() { taxed.collected } else { 0 }
}

// Adds up the nights of one payer that are settled on one date.
pub spec fn total_due(
  nights: [NightTax],
  key: (Party, Date),
  amount_of: fn(NightTax) -> Usd,
) -> Usd {
  nights.sum(taxed => if (taxed.night.payer, taxed.settled_on()) == key {
    amount_of(taxed)
  } else {
    0
  })
}

fn settle(nights: [NightTax], amount_of: pure fn(NightTax) -> Usd) -> List<Settlement> {
  claim settles(result, nights, amount_of)
  claim if every taxed in nights { amount_of(taxed) >= 0 } { are_in_order(result) }

  var by_payer_and_date = Map<(Party, Date), Settlement>()
  for index, taxed in nights {
    invariant by_payer_and_date.values().sum(settlement => settlement.amount)
      == nights[..index].sum(amount_of)
    invariant every key, settlement in by_payer_and_date {
      key == (settlement.payer, settlement.due_on)
    }

    invariant every key: (Party, Date) {
      (by_payer_and_date.get(key)?.amount else 0) == total_due(nights[..index], key, amount_of)
    }

    invariant if every it in nights { amount_of(it) >= 0 } {
      every _, settlement in by_payer_and_date { settlement.amount > 0 }
    }

    amount = amount_of(taxed)
    if amount == 0 { continue }

    payer = taxed.night.payer
    date = taxed.night.date
    due_on = taxed.settled_on()
    edit settlement = by_payer_and_date.get_or_insert((payer, due_on), Settlement {
      payer,
      due_on,
      amount: 0,
      nights: 0,
      first_night: date,
      last_night: date,
    })

    settlement.amount += amount
    settlement.nights += 1
    settlement.first_night = min(settlement.first_night, date)
    settlement.last_night = max(settlement.last_night, date)
  }

  by_payer_and_date.values().sorted_by(settlement => settlement.due_on)
}
