# Long-stay lodging tax

A library and a small command for a motel whose guests may stay for months. From a book of
bookings, written agreements, payments and each state's or town's rule, it finds when each stay
crosses each threshold, each night's tax, the refunds that fall due, what's still owed, and the
totals and the amount to send for each filing period.
[NOTES.md](NOTES.md) has the rules to check against your own ordinances.

## Running it

    stet build src/lodging-tax/main.stet -o tmp/lodging-tax
    tmp/lodging-tax refunds examples/motel.json --as-of 2027-02-28

```text
As of the night of 2027-02-28

State: refunds
Due         Payer        Amount  Nights  First night  Last night  Paid
2027-02-02  Joan Lee      21.88       7  2027-01-04   2027-01-10  0.00
2027-02-02  Ann Lee       71.89      23  2027-01-11   2027-02-02  0.00
2027-02-08  Acme Paving  112.50      30  2027-01-10   2027-02-08  0.00

State: tax to collect for broken agreements
Due         Payer     Amount  Nights  First night  Last night  Paid
2027-02-06  Dee Park   37.50      12  2027-01-25   2027-02-05  0.00

Town: refunds
None.
```

| Command | What it prints for each authority |
|-|-|
| `stays` | When each stay crosses the threshold |
| `nights` | Each night's tax |
| `refunds` | Each refund and back tax that has fallen due, and how much of it is paid |
| `owed` | What each payer is still owed, or still owes, and since when, with the [cash](#cash) to hand over |
| `filings` | Each period's totals, and then its payments, what to send and the credit carried forward |
| `json` | All of those, for another program |

`--as-of` is the last date whose night and payments count, and defaults to today. The command exits
with 1 for a mistake in the book, 2 for a wrong option or a file that it can't read, and 3 if output
was lost.

In another Stet project, run `stet add DIR motel/lodging_tax`, where DIR is this folder, and call
`assess` in [lodging_tax.stet](lodging_tax.stet):

```stet
import json
import time { Date }
import motel/lodging_tax { Book }

fn print_refunds(text: Str, today: Date) {
  book = json.decode_strict<Book>(text)
  for account in lodging_tax.assess(book, today).accounts {
    for refund in account.refunds { Console.print("{refund.payer.name()} {refund.amount}") }
  }
}
```

## The book
It's one JSON file, like [examples/motel.json](examples/motel.json). A `?` marks what may be left
out. A *party* is `{"person": NAME}` or `{"company": NAME}`.

| List | Field | Meaning |
|-|-|-|
| `authorities` | `name`, `filing` | Returns are `monthly`, `quarterly` or `yearly` |
| | `percent`, `per_night`? | The tax on rent, and a flat tax on each night |
| | `rate_changes`? | Each has `on`, `percent` and `per_night`?, and replaces both parts of the rate. If the rate before it has a flat tax, it must give `per_night`, and 0 ends that tax |
| | `exemption`? | `after_nights`, and true or false for `refunds_earlier_nights`, `honors_agreements` and `counts_company_rooms`. If `credits_when_paid`? is true, a night's credit waits until its own refund is paid in full |
| `bookings` | `guest`, `paid_by`? | A name, and the party that paid if the guest didn't. A company's empty room has no guest |
| | `room`, `room_changes`? | Each change has `on` and `room`. For a new rent or payer, start a new booking |
| | `check_in`, `check_out`? | With no check-out, the guest is still here |
| | `rent` | Before tax: `{"nightly": 60}`, `{"weekly": 350}` or `{"total": 600}` |
| | `tax_collected`? | What the desk really took for this booking, as in `{"State": 21.88}`. An authority that's left out got nothing. Without the field, the desk is taken to have collected just what was charged |
| `agreements`? | `signed_by`, `signed_on` | A party, and a date |
| | `check_in`, `check_out`, `rooms`? | The stay that was promised, for one room unless it says more |
| `payments`? | `on`, `authority`, `amount` | A date, an authority's name, and no more than was still owed on that date |
| | `kind` | `"refund"`, which you paid out, or `"back_tax"`, which you took in |
| | `payer` | The party that paid for the nights. Their oldest lines are settled first, and each line's oldest nights |

Enter back tax either as a payment or in `tax_collected`, and not in both. Only a payment has a
date, and keeps its line listed.

## Cash
Beside those lists, the book may have `smallest_coin`, which is 0.01, 0.05, 0.10, 0.25 or 1.00. Each
"refunds to pay" table then has a last column, Cash: **the row's Amount, rounded down to a whole
number of those coins.** With nickels, 71.87 and 71.89 are both 71.85. It's never rounded up, since
a refund can't be more than the tax that was collected. Each row is rounded once, and each
authority's by itself.

Enter what was handed over as a payment. The odd cents stay listed, with Cash 0.00, until they're
paid too, as by check or off the next bill. Under `credits_when_paid`, they hold back only the
credit of the night or nights that they're owed for. A payment may be for any number of cents, and
back tax has no cash figure.

In the library and `json`, each row of `refunds_owed` has `cash`. Without `smallest_coin`, it equals
`amount`.

## What the book can't settle
- **A desk that rounds in some other way.** Tax is rounded once for each bill: a night, a week or
  the whole booking, as the rent is given. If your desk does otherwise, enter `tax_collected`, or a
  refund may be more than it took. Its extra cents count as collected on the next night. If that
  night is exempt they're refunded, even under a rule that doesn't refund earlier nights.
- **Two guests with nearly the same name.** Names that differ only in case, spaces, punctuation,
  symbols, ı for i or the accents on Latin and Greek letters are taken for one guest, or one
  company. Tell them apart with letters or digits, as in "Jose Pena 2". A mark such as * won't do.
- **Which room an agreement is for.** It names no room, so it may still renew an old one, or go to a
  room whose guest is exempt by their own stay. Have it signed for enough `rooms` to cover those
  too, or have the new guest sign one in their own name.
- **Rooms that are taken together under an agreement.** Of rooms that a guest or company takes on
  one day, the one that's kept longest normally has the long stay. But once any agreement of theirs
  has been in effect on those nights, it may have freed a room. The long stay then keeps the first
  nights of the cheapest room, or at one rent the first in the book, even if that room is given up
  first. At one rent, enter the longer booking first. A company's guests can sign in their own names
  instead.
- **A company's agreed room whose occupant changes.** When a company gives up an older room, it's
  the newer room's stay that ends. The agreed nights in that stay are then saved only by their
  guest's own stay. So if the room was empty, or its guest is replaced short of the threshold,
  they're taxable again, even though the company keeps the room for as long as it promised.
- **A move that's entered as a new booking.** On the day that a second room is taken, it may give
  the long stay to the wrong room. Enter the move in the old booking's `room_changes` instead. If
  the rent or the payer changes too, start the new booking on a later day.

## What's proved, and what's tested
A night's *full tax* is what it would be with no exemption. A *line* is one refund, or one sum of
back tax, as `refunds` lists it.

These are proved of every answer that `assess` gives. They take the book as it was entered, and its
names as they were matched. Reading the book, matching names and printing are only tested.
- **Nights.** Each booked night so far is listed once, with its booking's guest and payer.
- **Bills.** Tax is rounded once for each bill, half a cent up, even for a bill that's only partly
  stayed. Each night is at the rate of its own date, with any flat tax on top.
- **Stays.** Each night is in exactly one stay of its guest, and one of the company that pays, if it
  has those. A stay lasts just as long as that guest or company has enough rooms each night, so
  changing rooms or renewing never breaks it. Two rooms on one night never share a stay. Every stay
  that a rule counts is in the answer, with when it crossed the threshold, how far it has to go, or
  that it fell short. The `stays` command leaves out those that fell short.
- **Exemptions.** A night after its stay's threshold is exempt. A night that was charged is
  refundable exactly when the rule refunds earlier nights, and one of the night's stays counts and
  has reached the threshold. Otherwise nothing is refunded on it. No night ends up tax-free unless
  such a stay has reached the threshold.
- **Agreements.** Any other night is charged, unless the rule honors agreements and the night's
  guest or company had by then signed one for enough nights. It's "exempt for now" only while one of
  its stays goes on. No agreement starts to cover a stay after its threshold night. No night is
  taxable again while its guest's own stay goes on, or if that stay reached the threshold.
- **Refunds.** A booking never gets back more than its `tax_collected`, or without that, more than
  the tax that was charged. `tax_collected` is shared among the nights in order, each getting its
  full tax before the next gets any, and no night gets back more than its share. Nothing proves that
  those figures are [what your desk really took](#what-the-book-cant-settle).
- **Payers.** Each line is the exact total of one payer's nights that fall due on one day, and no
  night is left out. Back tax is the uncollected tax on nights that are taxable again.
- **Payments.** They settle their payer's oldest lines first. What's paid plus what's owed is
  exactly what has fallen due, and neither is negative. A payer has one row in a table of what's
  owed if something is outstanding, and otherwise none. Every call checks that payments never came
  to more than had fallen due by their date, and refuses the book if they did. A payment counts from
  its date, for its own authority and kind, but that's only partly proved, and is tested.
- **Cash.** It's a whole number of the smallest coin, is never negative or more than Amount, and
  leaves less than one such coin. Without `smallest_coin` it equals Amount. The coin changes no
  other figure.
- **Credits.** A night is credited on the day that it becomes refundable. But under
  `credits_when_paid`, if anything was collected on it, it's credited on the day that its own refund
  is paid in full. Payments settle a line's nights oldest first, and one date's in the book's order.
- **Filings.** The periods follow the calendar, with no gap or overlap. Each column has exactly the
  amounts that are dated in its period, and tax due is charged less credited plus taxable again.
  Each period brings forward what the one before carried, and uses all of it that it can. Over all
  periods, the refunds add up to those of the nights. The tax due adds up to the nights' tax plus
  the credits still waiting, and so does To pay less the last Carried forward.
- **Authorities.** An account depends on no other authority's rates or rule.

Those claims are on `assess`, `covered_from`, `counted`, `CreditTiming.date_for` and `place_of`, and
on the types `Facts` and `NightTax`. Most of their terms are in
[src/promises.stet](src/promises.stet), [src/ledger.stet](src/ledger.stet),
[src/credits.stet](src/credits.stet) and [src/filings.stet](src/filings.stet).

The rest is only tested. Generated motels are compared with a [model](src/models/clerk.tests) that works
one night at a time, which checks:
- That a valid book gets an answer, with no refusal or panic.
- Each night's room and share of the rent.
- Which of a guest's or company's several rooms gets the longest stay, and that no stay is listed
  twice.
- That an agreement covers all that it should, and no more rooms than it's for.
- For a night that's in both a guest's stay and a company's, which one decides whether its agreement
  was kept, and when its refund or back tax falls due.
- The count and dates of the nights beside a line, and the dates and order of the rows in `owed`.
- Which payments count, and which one is named as too large, with how much was owed.

Other tests on generated books check that:
- Later nights and payments never change an ended period, and later nights never change a refund
  that was due. No payment changes a night's figures.
- Renewing in the same room changes no night's status.
- Renumbering the rooms changes no tax, refund or return. With no agreement, a holder's rooms that
  are all taken on one day are each taxed as if alone.
- A booking is never charged again once its tax has stopped, so entering just the tax that was
  charged changes nothing.
- Spacing in names changes nothing, nor does the case of the letters A to Z. Nor do punctuation,
  symbols and accents in a party's name. There, every letter is also tried against its capital.
- Neither the order of agreements, nor how rooms are divided among them, changes what's covered. A
  room that was exempt before any agreement costs no other room its cover.
- Each row's Cash is accepted as a payment, and leaves no more cash to pay.
- A long stay gets back just what a desk that rounds by the bill would have taken.

Only examples test when an agreement renews a room that's past its threshold, which names stay
apart, reading the book, refusing its mistakes, adding the library to another project, and all that
the command prints.

The limits on amounts, rates and thresholds are checked as the book is read. Overflow and indexes
are checked at run time where they aren't proved safe, and would stop the program.

Ten years of a full 40-room motel take under a second and about 250 MB, even with 45,000
payments.
