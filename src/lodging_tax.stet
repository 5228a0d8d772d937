// The library's entry point. It uses no files and no clock.
//
//     book = json.decode_strict<Book>(text)
//     for account in lodging_tax.assess(book, today).accounts { … account.refunds … }
import json { Json }
import time { Date }
import ./authority { Authority }
import ./book { Book }
import ./crossings { Progress }
import ./facts { Facts }
import ./filings { Filing }
import ./levy
import ./mistakes
import ./night_tax { NightTax }
import ./settlements { Settlement }
import ./stays

pub data Assessment {
  as_of: Date,
  accounts: List<Account>,  // one for each authority, in the book's order
}

// All that concerns one authority.
pub data Account {
  authority: Text,
  stays: List<Progress>,         // empty if the authority has no exemption
  nights: List<NightTax>,        // each booking's in turn
  refunds: List<Settlement>,     // what the motel owes to payers
  back_taxes: List<Settlement>,  // what payers owe for broken agreements
  filings: List<Filing>,
}

pub Assessment is Json

// Says how things stand once the night of `as_of` has been stayed. Later nights don't count, even
// if they're booked. Fails with a `mistakes.Mistake` if an entry can't be right.
pub fn assess(take book: Book, as_of: Date) -> Assessment {
  book.unify_spellings()
  mistakes.check(book)

  Book { authorities, bookings, agreements } = take book
  facts = Facts(bookings, agreements, as_of)
  Assessment { as_of, accounts: authorities.map(authority => account_for(authority, facts)) }
}

// This is given no other authority, which is what keeps their thresholds apart.
fn account_for(authority: Authority, facts: Facts) -> Account {
  taxed = levy.tax_nights(authority, facts)
  Account {
    authority: authority.name,
    stays: authority.exemption.map(rule => crossings.list(rule, facts.occupancy.stays, facts.as_of))
      else [],
    refunds: settlements.refunds(taxed),
    back_taxes: settlements.back_taxes(taxed),
    filings: filings.totals(authority.filing, taxed, facts.as_of),
    nights: taxed,
  }
}
