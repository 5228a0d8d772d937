// What's promised of a whole account. Only claims use these. Those on nights are in promises.stet.
part of accounts

pub spec fn keeps_the_rules(account: Account, authority: Authority, facts: Facts) -> Bool {
  account.authority == authority.name
    and account.lists_the_stays(authority, facts)
    and promises.are_fair(account.nights, authority, facts)
    and account.taxes_each_booking(authority, facts)
    and account.adds_nights_into_lines()
    and account.caps_each_refund()
    and account.applies_the_payments(facts)
    and account.files_everything_once(authority, facts)
}

spec fn Account.lists_the_stays(self, authority: Authority, facts: Facts) -> Bool {
  match authority.exemption {
    some(rule) => crossings.are_those_of(@stays, rule, facts.occupancy.stays, facts.as_of)
    none => @stays.is_empty()
  }
}

spec fn Account.taxes_each_booking(self, authority: Authority, facts: Facts) -> Bool {
  every index, booking in facts.bookings {
    own = promises.nights_of(@nights, index)
    promises.is_billed_right(own, booking, authority)
      and promises.is_within_cap(own, booking, authority)
      and promises.is_shared_oldest_first(own, booking, authority)
  }
}

spec fn Account.adds_nights_into_lines(self) -> Bool {
  settlements.settles(@refunds, @nights, settlements.refund_of)
    and settlements.settles(@back_taxes, @nights, settlements.unpaid_tax)
}

spec fn Account.caps_each_refund(self) -> Bool {
  every refund in @refunds {
    refund.amount
      <= settlements.total_due(@nights, (refund.payer, refund.due_on), settlements.paid_on_exempt)
  }
}

spec fn Account.applies_the_payments(self, facts: Facts) -> Bool {
  every kind: PaymentKind {
    ledger.are_paid_oldest_first(@lines(kind), @payments(kind, facts))
      and ledger.are_balances_of(@owed(kind), @lines(kind))
  }
}

spec fn Account.owed(self, kind: PaymentKind) -> [Balance] {
  match kind {
    :refund => till.without_cash(@refunds_owed)
    :back_tax => @back_taxes_owed
  }
}

spec fn Account.files_everything_once(self, authority: Authority, facts: Facts) -> Bool {
  paid_out = @payments(:refund, facts)
  timing = credits.timing(authority, @nights, paid_out)
  periods_are_right = filings.are_totals_of(
    @filings, authority.filing, @nights, timing, facts.as_of,
  )
    and filings.show_payments(@filings, paid_out, @payments(:back_tax, facts))
    and filings.carry_credit(@filings)

  tax_and_waiting_credits = @nights.sum(taxed => taxed.tax) + timing.waiting(@nights)
  totals_are_right = @filings.sum(filing => filing.tax_due) == tax_and_waiting_credits
    and filings.net_to_pay(@filings) == tax_and_waiting_credits
    and @filings.sum(filing => filing.refunded) == @nights.sum(taxed => taxed.refund)

  timing.follows(authority, @nights, paid_out) and periods_are_right and totals_are_right
}

spec fn Account.has_lines_in_order(self) -> Bool {
  every kind: PaymentKind { settlements.are_in_order(@lines(kind)) }
}

pub spec fn is_never_overpaid(account: Account, facts: Facts) -> Bool {
  every kind: PaymentKind {
    ledger.are_never_overpaid(account.lines(kind), account.payments(kind, facts))
  }
}

pub spec fn is_balanced(account: Account, facts: Facts) -> Bool {
  every kind: PaymentKind {
    ledger.is_balanced(account.lines(kind), account.owed(kind), account.payments(kind, facts))
  }
}

proof fn balances_unless_overpaid(account: Account, facts: Facts) {
  require account.applies_the_payments(facts) and is_never_overpaid(account, facts)

  claim is_balanced(account, facts)

  prove every kind: PaymentKind {
    ledger.is_balanced(account.lines(kind), account.owed(kind), account.payments(kind, facts))
  } by {
    ledger.balances_unless_overpaid(
      account.lines(kind),
      account.owed(kind),
      account.payments(kind, facts),
    )
  }
}

pub spec fn differ_only_in_cash(one: Account, other: Account) -> Bool {
  one == Account { ..other, refunds_owed: one.refunds_owed }
    and one.owed(:refund) == other.owed(:refund)
}
