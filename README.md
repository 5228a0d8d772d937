# Long-stay lodging tax

A library and a small command for a motel whose guests may stay for months. From a book of
bookings, written agreements and each state's or town's rule, it finds when each stay crosses each
threshold, each night's tax, the refunds that fall due and the totals for each filing period.
[NOTES.md](NOTES.md) has the decisions to check against your own ordinances.

## Running it

    stet build -o tmp/lodging-tax
    tmp/lodging-tax refunds examples/motel.json --as-of 2027-02-28

```text
As of the night of 2027-02-28

State: refunds
Due         Payer        Amount  Nights  First night  Last night
2027-02-02  Joan Lee      21.88       7  2027-01-04   2027-01-10
2027-02-02  Ann Lee       71.99      23  2027-01-11   2027-02-02
2027-02-08  Acme Paving  112.50      30  2027-01-10   2027-02-08

State: tax to collect for broken agreements
Due         Payer     Amount  Nights  First night  Last night
2027-02-06  Dee Park   37.56      12  2027-01-25   2027-02-05

Town: refunds
None.
```

The other commands are `stays`, `nights`, `filings` and `json`, which prints everything for another
program. `--as-of` is the last night to count, and defaults to today. It exits with 1 for a mistake
in the book, 2 for a wrong option or a file that it can't read, and 3 if output was lost.

From Stet, call `assess` in [src/lodging_tax.stet](src/lodging_tax.stet):

```stet
import json
import time { Date }
import /src/book { Book }
import /src/lodging_tax

fn print_refunds(text: Str, today: Date) {
  book = json.decode_strict<Book>(text)
  for account in lodging_tax.assess(book, today).accounts {
    for refund in account.refunds { Console.print("{refund.payer.name()} {refund.amount}") }
  }
}
```

## The book
It's one JSON file, like [examples/motel.json](examples/motel.json). A `?` marks what may be left
out. A *party* is `{"person": NAME}` or `{"company": NAME}`.

| List | Field | Meaning |
|-|-|-|
| `authorities` | `name`, `filing` | Returns are `monthly`, `quarterly` or `yearly` |
| | `percent`, `per_night`? | The tax on rent, and a flat tax on each night |
| | `rate_changes`? | Each has `on`, `percent` and `per_night`?, and replaces both parts of the rate |
| | `exemption`? | `after_nights`, and true or false for `refunds_earlier_nights`, `honors_agreements` and `counts_company_rooms` |
| `bookings` | `guest`, `paid_by`? | A name, and the party that paid if the guest didn't. A company's empty room has no guest |
| | `room`, `room_changes`? | Each change has `on` and `room`. For a new rent or payer, start a new booking |
| | `check_in`, `check_out`? | With no check-out, the guest is still here |
| | `rent` | Before tax: `{"nightly": 60}`, `{"weekly": 350}` or `{"total": 600}` |
| | `tax_collected`? | What the desk really took for this booking, as in `{"State": 21.88}`. An authority that's left out got nothing. Without the field, the desk is taken to have collected just what was charged |
| `agreements`? | `signed_by`, `signed_on` | A party, and a date |
| | `check_in`, `check_out`, `rooms`? | The stay that was promised, for one room unless it says more |

## What's proved, and what's tested
Proved, for every input:
- A stay has no night away in it, and only a night away ends it. This takes the number of rooms
  that its holder has each night as given. Counting those, and linking each night to its stays,
  are only tested.
- Given a night's stays and whether an agreement covers it, its tax is refundable exactly when it
  was charged, a stay that counts has reached the threshold, and the rule allows refunds. No night
  is exempt for good unless such a stay has reached the threshold.
- A night's refund is never more than was collected on it, and is nothing while it's taxable. A
  booking's refunds never exceed the `tax_collected` that was entered, or else the tax charged.
- A payer's refund never exceeds what they paid on the exempt nights that it settles, and the
  refunds add up to exactly the nights' refunds.
- The periods' tax due and refunds add up to exactly the nights' tax and refunds.
- A percentage of the rent is rounded to the nearest cent.

Only tested, by examples: reading the book, matching names, choosing a night's rate, sharing out
rent, matching agreements to stays, the period that each amount goes in, and the printed reports.

Only tested, on generated motels: that the nights which go free without agreements are those of a
plain model; that renewing changes no night and moving rooms changes no stay; that one authority
never affects another; and that later nights never change an ended period or a refund that was due.

Ten years of a full 40-room motel take under a second and about 200 MB.
