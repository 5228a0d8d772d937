// The library's entry point. It uses no files and no clock.
//
//     book = json.decode_strict<Book>(text)
//     for account in lodging_tax.assess(book, today).accounts { … account.refunds … }
pub module

import json { Json }
import time { Date }
import ./src/authority as authorities
import ./src/book as books { respelled }
import ./src/credits
import ./src/crossings
import ./src/exemption
import ./src/facts { Facts }
import ./src/filings
import ./src/ledger
import ./src/levy
import ./src/mistakes
import ./src/money
import ./src/night_tax
import ./src/nights
import ./src/promises
import ./src/settlements
import ./src/stays
import ./src/till { without_cash }

// What the owners enter.
pub type Book = books.Book
pub type Booking = books.Booking
pub type RoomChange = books.RoomChange
pub type Rent = books.Rent
pub type Agreement = books.Agreement
pub type RoomCount = books.RoomCount
pub type Payment = books.Payment
pub type PaymentKind = books.PaymentKind
pub type Party = books.Party
pub type Name = books.Name
pub type Authority = authorities.Authority
pub type RateChange = authorities.RateChange
pub type Frequency = authorities.Frequency
pub type Exemption = authorities.Exemption
pub type Threshold = authorities.Threshold
pub type Usd = money.Usd
pub type Amount = money.Amount
pub type Coin = money.Coin
pub type FourPlaces = money.FourPlaces
pub type Percent = money.Percent

// The parts of an account.
pub type Progress = crossings.Progress
pub type Outcome = crossings.Outcome
pub type NightTax = night_tax.NightTax
pub type Night = nights.Night
pub type Status = exemption.Status
pub type Settlement = settlements.Settlement
pub type Balance = ledger.Balance
pub type RefundBalance = till.RefundBalance
pub type Filing = filings.Filing

// Why a book is refused.
pub type Mistake = mistakes.Mistake
pub type Entry = mistakes.Entry
pub type Problem = mistakes.Problem

pub data Assessment {
  as_of: Date,
  accounts: List<Account>,  // one for each authority, in the book's order
}

// All that concerns one authority.
pub data Account {
  authority: Text,
  stays: List<Progress>,         // empty if the authority has no exemption
  nights: List<NightTax>,        // each booking's in turn
  refunds: List<Settlement>,     // what has fallen due to payers, paid or not
  back_taxes: List<Settlement>,  // what has fallen due from them for broken agreements
  refunds_owed: List<RefundBalance>,
  back_taxes_owed: List<Balance>,
  filings: List<Filing>,
}

pub Assessment is Json

// Says how things stand once the night of `as_of` has been stayed. Later nights don't count, even
// if they're booked, and nor do later payments. Fails with a `Mistake` if an entry can't be right.
pub fn assess(take book: Book, as_of: Date) -> Assessment fails Mistake {
  spec entered = old book

  // Each account follows from its own authority and the facts, which no authority can affect.
  claim if succeeds {
    facts = facts_of(entered.bookings, entered.agreements, entered.payments, as_of)
    result.as_of == as_of
      and result.accounts.size == entered.authorities.size
      and every index, authority in entered.authorities {
        result.accounts[index] == account_for(authority, facts, entered.smallest_coin)
          and result.accounts[index].keeps_the_rules(authority, facts)
      }
  }

  // Whatever the stays are, no booking gets back more than was entered as collected on it.
  claim if succeeds {
    every account in result.accounts {
      every index, booking in entered.bookings {
        if booking.tax_collected is some(collected) {
          promises.nights_of(account.nights, index).sum(taxed => taxed.refund)
            <= (collected.get(account.authority) else 0)
        }
      }
    }
  }

  // An authority that doesn't refund earlier nights keeps all the tax that it charged.
  claim if succeeds {
    every index, authority in entered.authorities {
      if authority.exemption?.refunds_earlier_nights != true {
        every taxed in result.accounts[index].nights {
          if taxed.status.was_charged() { taxed.refund == 0 and taxed.tax == taxed.full_tax }
        }
      }
    }
  }

  // Nobody is ever paid more than has fallen due, or pays more. What's left of it is owed.
  claim if succeeds {
    facts = facts_of(entered.bookings, entered.agreements, entered.payments, as_of)
    every account in result.accounts {
      account.is_never_overpaid(facts) and account.is_balanced(facts)
    }
  }

  // The till can count out each row's cash, and never hands over more than is owed.
  claim if succeeds {
    every account in result.accounts {
      till.are_in_coins(account.refunds_owed, entered.smallest_coin)
    }
  }

  // The smallest coin changes no other figure: each is as it would be without one.
  claim if succeeds {
    facts = facts_of(entered.bookings, entered.agreements, entered.payments, as_of)
    every index, authority in entered.authorities {
      result.accounts[index].differs_only_in_cash(account_for(authority, facts, none))
    }
  }

  book.unify_spellings()
  mistakes.check(book)

  Book { authorities, bookings, agreements, payments, smallest_coin } = take book
  facts = Facts(bookings, agreements, payments, as_of)
  accounts = authorities.map(authority => account_for(authority, facts, smallest_coin))

  // The coin is only used for Cash.
  prove every index, authority in authorities {
    accounts[index].differs_only_in_cash(account_for(authority, facts, none))
  }

  refuse_overpayments(accounts, facts)
  prove every account in accounts { account.is_balanced(facts) } by {
    ledger.balances_unless_overpaid(
      account.refunds,
      without_cash(account.refunds_owed),
      facts.payments_of(account.authority, :refund),
    )
    ledger.balances_unless_overpaid(
      account.back_taxes,
      account.back_taxes_owed,
      facts.payments_of(account.authority, :back_tax),
    )
  }

  Assessment { as_of, accounts }
}

// Fails with the first payment that's too large, whichever authority and kind it has.
fn refuse_overpayments(accounts: [Account], facts: Facts) {
  proved require every account in accounts {
    settlements.are_in_order(account.refunds) and settlements.are_in_order(account.back_taxes)
  }

  claim succeeds == every account in accounts { account.is_never_overpaid(facts) }

  var overpayments = List<ledger.Overpayment>()
  for index, account in accounts {
    invariant overpayments.is_empty()
      == every done in accounts[..index] { done.is_never_overpaid(facts) }

    paid_out = facts.payments_of(account.authority, :refund)
    taken_in = facts.payments_of(account.authority, :back_tax)
    if ledger.first_overpayment(account.refunds, paid_out) is some(it) { overpayments.push(it) }
    if ledger.first_overpayment(account.back_taxes, taken_in) is some(it) { overpayments.push(it) }
  }

  if overpayments.min_by(it => (it.on, it.position)) is some(first) {
    fail Mistake { entry: :payment(first.position), problem: :overpaid(first.owed, first.on) }
  }
}

// The facts that `assess` finds in a book's entries.
spec fn facts_of(
  bookings: List<Booking>,
  agreements: List<Agreement>,
  payments: List<Payment>,
  as_of: Date,
) -> Facts fails Mistake {
  unified = respelled(bookings, agreements, payments)
  Facts(unified.0, unified.1, unified.2, as_of)
}

spec fn Account.is_never_overpaid(self, facts: Facts) -> Bool {
  ledger.are_never_overpaid(@refunds, facts.payments_of(@authority, :refund))
    and ledger.are_never_overpaid(@back_taxes, facts.payments_of(@authority, :back_tax))
}

spec fn Account.is_balanced(self, facts: Facts) -> Bool {
  ledger.is_balanced(@refunds, without_cash(@refunds_owed), facts.payments_of(@authority, :refund))
    and ledger.is_balanced(@back_taxes, @back_taxes_owed, facts.payments_of(@authority, :back_tax))
}

spec fn Account.keeps_the_rules(self, authority: Authority, facts: Facts) -> Bool {
  paid_out = facts.payments_of(authority.name, :refund)
  taken_in = facts.payments_of(authority.name, :back_tax)
  timing = credits.timing(authority, @nights, paid_out)

  bookings_are_right = every index, booking in facts.bookings {
    own = promises.nights_of(@nights, index)
    promises.is_billed_right(own, booking, authority)
      and promises.is_within_cap(own, booking, authority)
      and promises.is_shared_in_turn(own, booking, authority)
  }

  refunds_are_capped = every refund in @refunds {
    refund.amount
      <= settlements.total_due(@nights, (refund.payer, refund.due_on), settlements.paid_on_exempt)
  }

  payments_are_applied = ledger.are_paid_oldest_first(@refunds, paid_out)
    and ledger.are_paid_oldest_first(@back_taxes, taken_in)
    and ledger.are_balances_of(without_cash(@refunds_owed), @refunds)
    and ledger.are_balances_of(@back_taxes_owed, @back_taxes)

  tax_and_waiting_credits = @nights.sum(taxed => taxed.tax) + timing.waiting(@nights)
  all_is_filed = @filings.sum(filing => filing.tax_due) == tax_and_waiting_credits
    and filings.net_to_pay(@filings) == tax_and_waiting_credits
    and @filings.sum(filing => filing.refunded) == @nights.sum(taxed => taxed.refund)

  stays_are_listed = match authority.exemption {
    some(rule) => crossings.are_those_of(@stays, rule, facts.occupancy.stays, facts.as_of)
    none => @stays.is_empty()
  }

  @authority == authority.name
    and stays_are_listed
    and promises.are_fair(@nights, authority, facts)
    and bookings_are_right
    and refunds_are_capped
    and settlements.settles(@refunds, @nights, settlements.refund_of)
    and settlements.settles(@back_taxes, @nights, settlements.unpaid_tax)
    and payments_are_applied
    and timing.follows(authority, @nights, paid_out)
    and filings.are_totals_of(@filings, authority.filing, @nights, timing, facts.as_of)
    and filings.show_payments(@filings, paid_out, taken_in)
    and filings.carry_credit(@filings)
    and all_is_filed
}

// This is given no other authority, which is what keeps their thresholds apart.
fn account_for(authority: Authority, facts: Facts, smallest_coin: Coin?) -> Account {
  claim result.keeps_the_rules(authority, facts)
  claim till.are_in_coins(result.refunds_owed, smallest_coin)

  taxed = levy.tax_nights(authority, facts)
  paid_out = facts.payments_of(authority.name, :refund)
  taken_in = facts.payments_of(authority.name, :back_tax)
  refunds = ledger.with_paid(settlements.refunds(taxed), paid_out)
  back_taxes = ledger.with_paid(settlements.back_taxes(taxed), taken_in)
  timing = credits.timing(authority, taxed, paid_out)
  Account {
    authority: authority.name,
    stays: authority.exemption.map(rule => crossings.list(rule, facts.occupancy.stays, facts.as_of))
      else [],
    refunds_owed: till.with_cash(ledger.balances(refunds), smallest_coin),
    back_taxes_owed: ledger.balances(back_taxes),
    filings: filings.list(authority.filing, taxed, timing, paid_out, taken_in, facts.as_of),
    nights: taxed,
    refunds,
    back_taxes,
  }
}

spec fn Account.differs_only_in_cash(self, other: Account) -> Bool {
  self == Account { ..other, refunds_owed: @refunds_owed }
    and without_cash(@refunds_owed) == without_cash(other.refunds_owed)
}
