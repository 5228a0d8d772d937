// Says when the motel may take credit for the tax on a night that has become refundable.
import time { Date }
import ./authority { Authority }
import ./book { Party }
import ./ledger
import ./night_tax { NightTax }
import ./payments { NumberedPayment }
import ./settlements { Settlement }
import ./money { Usd }

// `paid_off` has the date on which each refund line was paid in full, by its payer and due date.
pub type CreditTiming = when_due | when_paid(paid_off: Map<(Party, Date), Date>)

pub spec fn CreditTiming.follows(
  self,
  authority: Authority,
  refunds: [Settlement],
  paid_out: [NumberedPayment],
) -> Bool {
  waits = authority.exemption is some(rule) and rule.credits_when_paid
  match self {
    :when_due => not waits
    :when_paid(paid_off) => waits and ledger.are_paid_off_on(paid_off, refunds, paid_out)
  }
}

// The tax on the refundable nights that haven't been credited.
pub spec fn CreditTiming.waiting(self, nights: [NightTax]) -> Usd {
  nights.sum(it => if it.status is :refundable(_) and @date_for(it) is none {
    it.full_tax
  } else {
    0
  })
}

pub fn timing(
  authority: Authority,
  refunds: [Settlement],
  paid_out: [NumberedPayment],
) -> CreditTiming {
  claim result.follows(authority, refunds, paid_out)

  if authority.exemption?.credits_when_paid != true { return :when_due }
  :when_paid(ledger.paid_off_dates(refunds, paid_out))
}

// Returns none if the night isn't refundable, or if its credit is still waiting.
pub fn CreditTiming.date_for(self, taxed: NightTax) -> Date? {
  // The claims about filings call this too, so it has a claim of its own.
  claim match taxed.status {
    :refundable(since) if self is :when_due or taxed.refund == 0 => result == since
    :refundable(_) => self is :when_paid(paid_off)
      and result == paid_off.get((taxed.night.payer, taxed.settled_on()))
    else => result is none
  }

  :refundable(since) = taxed.status else return none
  match self {
    :when_paid(paid_off) if taxed.collected > 0 => paid_off.get((taxed.night.payer, since))
    :when_paid(_) | :when_due => since
  }
}
