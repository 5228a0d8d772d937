// The library's entry point. It uses no files and no clock.
//
//     book = json.decode_strict<Book>(text)
//     for account in lodging_tax.assess(book, today).accounts { … account.refunds … }
pub module

import json { Json }
import time { Date }
import ./src/accounts { account_for }
import ./src/authority as authorities
import ./src/book as books
import ./src/crossings
import ./src/exemption
import ./src/facts { Facts, facts_of }
import ./src/filings
import ./src/ledger
import ./src/mistakes
import ./src/money
import ./src/night_tax
import ./src/nights
import ./src/promises
import ./src/settlements
import ./src/till

// What the owners enter.
pub type Book = books.Book
pub type Booking = books.Booking
pub type RoomChange = books.RoomChange
pub type Rent = books.Rent
pub type Agreement = books.Agreement
pub type RoomCount = books.RoomCount
pub type Payment = books.Payment
pub type PaymentKind = books.PaymentKind
pub type Party = books.Party
pub type Name = books.Name
pub type Authority = authorities.Authority
pub type RateChange = authorities.RateChange
pub type Frequency = authorities.Frequency
pub type Exemption = authorities.Exemption
pub type Threshold = authorities.Threshold
pub type Usd = money.Usd
pub type Amount = money.Amount
pub type Coin = money.Coin
pub type FourPlaces = money.FourPlaces
pub type Percent = money.Percent

// An account, and its parts.
pub type Account = accounts.Account
pub type Progress = crossings.Progress
pub type Outcome = crossings.Outcome
pub type NightTax = night_tax.NightTax
pub type Night = nights.Night
pub type Status = exemption.Status
pub type Settlement = settlements.Settlement
pub type Balance = ledger.Balance
pub type RefundBalance = till.RefundBalance
pub type Filing = filings.Filing

// Why a book is refused.
pub type Mistake = mistakes.Mistake
pub type Entry = mistakes.Entry
pub type Problem = mistakes.Problem

pub data Assessment {
  as_of: Date,
  accounts: List<Account>,  // one for each authority, in the book's order
}

pub Assessment is Json

// Says how things stand once the night of `as_of` has been stayed. Later nights don't count, even
// if they're booked, and nor do later payments. Fails with a `Mistake` if an entry can't be right.
pub fn assess(take book: Book, as_of: Date) -> Assessment fails Mistake {
  spec entered = old book

  // Each account follows from its own authority and the facts, which no authority can affect.
  claim if succeeds {
    facts = facts_of(entered, as_of)
    result.as_of == as_of
      and result.accounts.size == entered.authorities.size
      and every index, authority in entered.authorities {
        result.accounts[index] == account_for(authority, facts, entered.smallest_coin)
          and accounts.keeps_the_rules(result.accounts[index], authority, facts)
      }
  }

  // Whatever the stays are, no booking gets back more than was entered as collected on it.
  claim if succeeds {
    every account in result.accounts {
      every index, booking in entered.bookings {
        if booking.tax_collected is some(collected) {
          promises.nights_of(account.nights, index).sum(taxed => taxed.refund)
            <= (collected.get(account.authority) else 0)
        }
      }
    }
  }

  // An authority that doesn't refund earlier nights keeps all the tax that it charged.
  claim if succeeds {
    every index, authority in entered.authorities {
      if authority.exemption?.refunds_earlier_nights != true {
        every taxed in result.accounts[index].nights {
          if taxed.status.was_charged() { taxed.refund == 0 and taxed.tax == taxed.full_tax }
        }
      }
    }
  }

  // Nobody is ever paid more than has fallen due, or pays more. What's left of it is owed.
  claim if succeeds {
    facts = facts_of(entered, as_of)
    every account in result.accounts {
      accounts.is_never_overpaid(account, facts) and accounts.is_balanced(account, facts)
    }
  }

  // The till can count out each row's cash, and never hands over more than is owed.
  claim if succeeds {
    every account in result.accounts {
      till.are_in_coins(account.refunds_owed, entered.smallest_coin)
    }
  }

  // The smallest coin changes no other figure: each is as it would be without one.
  claim if succeeds {
    facts = facts_of(entered, as_of)
    every index, authority in entered.authorities {
      accounts.differ_only_in_cash(result.accounts[index], account_for(authority, facts, none))
    }
  }

  book.unify_spellings()
  mistakes.check(book)

  Book { authorities, bookings, agreements, payments, smallest_coin } = take book
  facts = Facts(bookings, agreements, payments, as_of)

  // Respelling left these amounts alone. Saying so steadies the proof of the cap on refunds.
  prove facts.bookings.size == entered.bookings.size and every index, booking in entered.bookings {
    identical(facts.bookings[index].tax_collected, booking.tax_collected)
  }

  Assessment { as_of, accounts: accounts.list(authorities, facts, smallest_coin) }
}
