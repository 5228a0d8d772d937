// Says when the motel may take credit for the tax on a night that has become refundable.
import time { Date }
import ./authority { Authority }
import ./book { Party }
import ./ledger
import ./night_tax { NightTax }
import ./payments { NumberedPayment }
import ./settlements { Settlement }

// `paid_off` has the date on which each refund line was paid in full, by its payer and due date.
pub type CreditTiming = when_due | when_paid(paid_off: Map<(Party, Date), Date>)

pub fn timing(
  authority: Authority,
  refunds: [Settlement],
  paid_out: [NumberedPayment],
) -> CreditTiming {
  if authority.exemption?.credits_when_paid != true { return :when_due }
  :when_paid(ledger.paid_off_dates(refunds, paid_out))
}

// Returns none if the night isn't refundable, or if its credit is still waiting.
pub fn CreditTiming.date_for(self, taxed: NightTax) -> Date? {
  :refundable(since) = taxed.status else return none
  match self {
    :when_paid(paid_off) if taxed.collected > 0 => paid_off.get((taxed.night.payer, since))
    :when_paid(_) | :when_due => since
  }
}
