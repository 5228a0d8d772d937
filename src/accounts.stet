// Puts together each authority's account. The terms that its claims use are in account_rules.stet.
part account_rules

import ./authority { Authority }
import ./book { PaymentKind }
import ./credits
import ./crossings { Progress }
import ./facts { Facts }
import ./filings { Filing }
import ./ledger { Balance, Overpayment }
import ./levy
import ./mistakes { Mistake }
import ./money { Coin }
import ./night_tax { NightTax }
import ./payments { NumberedPayment }
import ./promises
import ./settlements { Settlement }
import ./till { RefundBalance }

// All that concerns one authority.
pub data Account {
  authority: Text,
  stays: List<Progress>,         // empty if the authority has no exemption
  nights: List<NightTax>,        // each booking's in turn
  refunds: List<Settlement>,     // what has fallen due to payers, paid or not
  back_taxes: List<Settlement>,  // what has fallen due from them for broken agreements
  refunds_owed: List<RefundBalance>,
  back_taxes_owed: List<Balance>,
  filings: List<Filing>,
}

fn Account.lines(self, kind: PaymentKind) -> [Settlement] {
  match kind {
    :refund => @refunds
    :back_tax => @back_taxes
  }
}

fn Account.payments(self, kind: PaymentKind, facts: Facts) -> List<NumberedPayment> {
  facts.payments_of(@authority, kind)
}

// Returns an account for each authority. Fails if a payment was more than was owed.
pub fn list(authorities: [Authority], facts: Facts, smallest_coin: Coin?) -> List<Account> {
  claim if succeeds {
    result.size == authorities.size and every index, authority in authorities {
      result[index] == account_for(authority, facts, smallest_coin)
        and differ_only_in_cash(result[index], account_for(authority, facts, none))
    }
  }

  claim if succeeds {
    every account in result {
      is_never_overpaid(account, facts) and is_balanced(account, facts)
    }
  }

  accounts = authorities.map(authority => account_for(authority, facts, smallest_coin))

  // The coin is only used for Cash.
  prove every index, authority in authorities {
    differ_only_in_cash(accounts[index], account_for(authority, facts, none))
  }

  refuse_overpayments(accounts, facts)
  prove every account in accounts { is_balanced(account, facts) } by {
    balances_unless_overpaid(account, facts)
  }

  accounts
}

// This is given no other authority, which is what keeps their thresholds apart.
pub fn account_for(authority: Authority, facts: Facts, smallest_coin: Coin?) -> Account {
  claim keeps_the_rules(result, authority, facts)
  claim till.are_in_coins(result.refunds_owed, smallest_coin)

  taxed = levy.tax_nights(authority, facts)
  paid_out = facts.payments_of(authority.name, :refund)
  taken_in = facts.payments_of(authority.name, :back_tax)
  refunds = ledger.with_paid(settlements.refunds(taxed), paid_out)
  back_taxes = ledger.with_paid(settlements.back_taxes(taxed), taken_in)
  timing = credits.timing(authority, taxed, paid_out)
  Account {
    authority: authority.name,
    stays: authority.exemption.map(rule => crossings.list(rule, facts.occupancy.stays, facts.as_of))
      else [],
    refunds_owed: till.with_cash(ledger.balances(refunds), smallest_coin),
    back_taxes_owed: ledger.balances(back_taxes),
    filings: filings.list(authority.filing, taxed, timing, paid_out, taken_in, facts.as_of),
    nights: taxed,
    refunds,
    back_taxes,
  }
}

// Fails with the first payment that's too large, whichever authority and kind it has.
fn refuse_overpayments(accounts: [Account], facts: Facts) {
  proved require every account in accounts { account.has_lines_in_order() }

  claim succeeds == every account in accounts { is_never_overpaid(account, facts) }

  var overpayments = List<Overpayment>()
  for index, account in accounts {
    invariant overpayments.is_empty()
      == every done in accounts[..index] { is_never_overpaid(done, facts) }

    overpayments.append(account.overpayments(facts))
  }

  if overpayments.min_by(it => (it.on, it.position)) is some(first) {
    fail Mistake { entry: :payment(first.position), problem: :overpaid(first.owed, first.on) }
  }
}

// Returns the first of each kind, if it has one.
fn Account.overpayments(self, facts: Facts) -> List<Overpayment> {
  proved require @has_lines_in_order()

  claim result.is_empty() == is_never_overpaid(self, facts)

  var found = List<Overpayment>()
  for at, kind in PaymentKind.all {
    invariant found.is_empty() == every done: PaymentKind {
      Int(done) >= at or ledger.are_never_overpaid(@lines(done), @payments(done, facts))
    }

    if ledger.first_overpayment(@lines(kind), @payments(kind, facts)) is some(it) { found.push(it) }
  }

  found
}
