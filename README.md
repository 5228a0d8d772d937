# Long-stay lodging tax

Some motel guests stay for months, and a state or a town may stop taxing a room after enough nights
in a row. This program works out what that means for the motel. You give it your bookings and each
state's or town's rule. It tells you each night's tax, who is owed a refund, who owes you tax, and
what to send with each tax return. It's a Stet library, with a small command.

## Running it
From this folder, build the command, and ask for the refunds in the example motel:

```sh
stet build src/lodging-tax/main.stet -o tmp/lodging-tax
tmp/lodging-tax refunds examples/motel.json --as-of 2027-02-28
```

```text
As of the night of 2027-02-28

State: refunds
Due         Payer        Amount  Nights  First night  Last night  Paid
2027-02-02  Joan Lee      21.88       7  2027-01-04   2027-01-10  0.00
2027-02-02  Ann Lee       71.89      23  2027-01-11   2027-02-02  0.00
2027-02-08  Acme Paving  112.50      30  2027-01-10   2027-02-08  0.00

State: tax to collect for broken agreements
Due         Payer     Amount  Nights  First night  Last night  Paid
2027-02-06  Dee Park   37.50      12  2027-01-25   2027-02-05  0.00

Town: refunds
None.
```

Ann Lee's thirtieth night was February 2, so the state's tax on her stay goes back to those who paid
it: Joan for the first week, and Ann for the rest. Acme Paving reached 30 nights with two workers,
one after the other. Dee Park promised a long stay and wasn't charged the tax, but left after 12
nights, so she owes it. The town never refunds earlier nights.

## The words that it uses
- The **book** is the file that holds all that you enter.
- An **authority** is a state or a town that taxes lodging. Each has its own rule, and gets its own
  **account** in the answer.
- A **holder** is a guest, or a company that pays for rooms. A **payer** is whoever paid for a
  night, and is the one who gets its refund.
- A **stay** is a holder's nights in a row. Changing rooms or renewing doesn't break it, but a night
  away does. A holder with two rooms has two stays, and a worker's night in a company's room is part
  of both the worker's stay and the company's.
- The **threshold** is the number of nights after which an authority stops taxing a stay. Later
  nights are **exempt**. A night's **full tax** is what it would be with no exemption.
- A **refund** is tax that you collected and have to give back, because the night was exempt, or
  because the rule frees a stay's earlier nights once it reaches the threshold. A **credit** takes
  those earlier nights' tax off your return.
- An **agreement** is a holder's written promise to stay long enough. Where the rule honors one, no
  tax is charged once it takes effect. If the stay then falls short, its nights are taxable again,
  and what you have to collect for them is **back tax**.
- A **line** is one payer's refund or back tax that falls due on one day, as in the tables above.

## The commands
| Command | What it prints for each authority |
|-|-|
| `stays` | When each stay crossed the threshold, or how far it has to go. Those that fell short are left out |
| `nights` | Each night's tax |
| `refunds` | Each refund and back tax that has fallen due, and how much of it is paid |
| `owed` | What each payer is still owed, or still owes, and since when, with the [cash](#cash) to hand over |
| `filings` | Each period's totals, and then its payments, what to send and the credit carried forward |
| `json` | All of those, for another program |

`--as-of` is the last date whose night and payments count, and defaults to today. The command exits
with 1 for a mistake in the book, 2 for a wrong option or a file that it can't read, and 3 if output
was lost.

## The library
In another Stet project, run `stet add DIR motel/lodging_tax`, where DIR is this folder, and call
`assess` in [lodging_tax.stet](lodging_tax.stet). This program prints the three refunds above, if
you put a copy of examples/motel.json in its folder:

```stet
import json
import time { Date }
import motel/lodging_tax { Book }

const motel: Str = embed "motel.json"

fn main() {
  book = json.decode_strict<Book>(motel)
  today = Date { year: 2027, month: 2, day: 28 }
  for account in lodging_tax.assess(book, today).accounts {
    for refund in account.refunds { Console.print("{refund.payer.name()} {refund.amount}") }
  }
}
```

## The book
It's one JSON file, like [examples/motel.json](examples/motel.json). A `?` marks what may be left
out. A *party* is `{"person": NAME}` or `{"company": NAME}`.

| List | Field | Meaning |
|-|-|-|
| `authorities` | `name`, `filing` | Returns are `monthly`, `quarterly` or `yearly` |
| | `percent`, `per_night`? | The tax on rent, and a flat tax on each night |
| | `rate_changes`? | Each has `on`, `percent` and `per_night`?, and replaces both parts of the rate. If the rate before it has a flat tax, it must give `per_night`, and 0 ends that tax |
| | `exemption`? | `after_nights`, and true or false for `refunds_earlier_nights`, `honors_agreements` and `counts_company_rooms`. If `credits_when_paid`? is true, a night's credit waits until its own refund is paid in full |
| `bookings` | `guest`, `paid_by`? | A name, and the party that paid if the guest didn't. A company's empty room has no guest |
| | `room`, `room_changes`? | Each change has `on` and `room`. For a new rent or payer, start a new booking |
| | `check_in`, `check_out`? | With no check-out, the guest is still here |
| | `rent` | Before tax: `{"nightly": 60}`, `{"weekly": 350}` or `{"total": 600}` |
| | `tax_collected`? | What the desk really took for this booking, as in `{"State": 21.88}`. An authority that's left out got nothing. Without the field, the desk is taken to have collected just what was charged |
| `agreements`? | `signed_by`, `signed_on` | A party, and a date |
| | `check_in`, `check_out`, `rooms`? | The stay that was promised, for one room unless it says more |
| `payments`? | `on`, `authority`, `amount` | A date, an authority's name, and no more than was still owed on that date |
| | `kind` | `"refund"`, which you paid out, or `"back_tax"`, which you took in |
| | `payer` | The party that paid for the nights. Their oldest lines are settled first, and each line's oldest nights |

Enter back tax either as a payment or in `tax_collected`, and not in both. Only a payment has a
date, and keeps its line listed.

[NOTES.md](NOTES.md) has the finer rules, which you should check against your own ordinances.

## Cash
Beside those lists, the book may have `smallest_coin`, which is 0.01, 0.05, 0.10, 0.25 or 1.00. Each
"refunds to pay" table then has a last column, Cash: **the row's Amount, rounded down to a whole
number of those coins.** With nickels, 71.87 and 71.89 are both 71.85. It's never rounded up, since
a refund can't be more than the tax that was collected. Each row is rounded once, and each
authority's by itself.

Enter what was handed over as a payment. The odd cents stay listed, with Cash 0.00, until they're
paid too, as by check or off the next bill. Under `credits_when_paid`, they hold back only the
credit of the night or nights that they're owed for. A payment may be for any number of cents, and
back tax has no cash figure.

In the library and `json`, each row of `refunds_owed` has `cash`. Without `smallest_coin`, it equals
`amount`.

## Limits
- **Tonight counts by default.** So with a threshold of 30, a refund shows on the morning of night
  30, and back tax shows until that day's renewal is entered. A payment on either is refused if the
  day turns out otherwise.
- **`tax_collected` is for its own booking alone,** and has to be kept up. Prepaid tax falls due for
  refund night by night.
- **Your desk may round in another way.** Tax is rounded once for each bill: a night, a week or
  the whole booking, as the rent is given. If your desk does otherwise, enter `tax_collected`, or a
  refund may be more than it took. Its extra cents count as collected on the next night. If that
  night is exempt they're refunded, even under a rule that doesn't refund earlier nights.
- **Two guests with nearly the same name are one guest.** Names that differ only in case, spaces,
  punctuation, symbols, ı for i or the accents on Latin and Greek letters are taken for one guest,
  or one company. Tell them apart with letters or digits, as in "Jose Pena 2". A mark such as *
  won't do.
- **Some slips aren't caught.** Rooms "4" and "04" are two rooms, and a payment that's entered twice
  counts twice.
- **A company's agreement does nothing where `counts_company_rooms` is false.**
- **An agreement names no room.** So it may still renew an old one, or go to a room whose guest is
  exempt by their own stay. Have it signed for enough `rooms` to cover those too, or have the new
  guest sign one in their own name.
- **An agreement can give the long stay to a short room.** Of rooms that a guest or company takes on
  one day, the one that's kept longest normally has the long stay. But once any agreement of theirs
  has been in effect on those nights, it may have freed a room. The long stay then keeps the first
  nights of the cheapest room, or at one rent the first in the book, even if that room is given up
  first. At one rent, enter the longer booking first. A company's guests can sign in their own names
  instead.
- **A company can owe back tax on an agreed room whose occupant changes.** When a company gives up
  an older room, it's the newer room's stay that ends. The agreed nights in that stay are then saved
  only by their guest's own stay. So if the room was empty, or its guest is replaced short of the
  threshold, they're taxable again, even though the company keeps the room for as long as it
  promised.
- **A move that's entered as a new booking can give the long stay to the wrong room,** if a second
  room is taken that day. Enter the move in the old booking's `room_changes` instead. If the rent or
  the payer changes too, start the new booking on a later day.

## What's proved, and what's tested
A proved rule holds for every book that gets an answer. A tested one has held for the books that
were tried. As the motel's owner, you can rely on these, which are proved:
- Changing rooms or renewing never breaks a stay.
- Each authority is judged by its own rates and rule alone.
- Every night after a stay's threshold is exempt, and no night ends up tax-free unless one of its
  stays reaches the threshold. Earlier nights are refunded just where the rule allows it.
- No booking gets back more than its `tax_collected`, or without that, more than was charged.
- Each night's tax is filed once, and no credit is lost or used twice.

The proofs take the book as you entered it, so they can't show that its figures are
[what your desk really took](#limits). Reading the book, matching names and printing are only
tested.

### Also proved
- **Nights and bills.** Each booked night so far is listed once, with its booking's guest and payer.
  It's taxed at the rate of its own date, with any flat tax on top. Tax is rounded once for each
  bill, half a cent up, even for a bill that's only partly stayed.
- **Stays.** A stay lasts just as long as its holder has enough rooms. Each night is in exactly one
  stay of each of its holders, and two rooms on one night never share a stay. Every stay that a rule
  counts is in the answer, with when it crossed the threshold, how far it has to go, or that it fell
  short.
- **Agreements.** A night that isn't past a threshold is charged, unless the rule honors agreements
  and its guest or company had by then signed one for enough nights. It's "exempt for now" only
  while one of its stays goes on. No agreement starts to cover a stay after its threshold night. No
  night is taxable again while its guest's own stay goes on, or if that stay reached the threshold.
- **Refunds and back tax.** `tax_collected` is shared among a booking's nights in order, each
  getting its full tax before the next gets any. A night that ends up tax-free gets back just its
  share, and any other gets nothing. Back tax is the uncollected tax on nights that are taxable
  again. Each line is the exact total of its nights, and no night is left out.
- **Payments.** They settle their payer's oldest lines first. What's paid plus what's owed is
  exactly what has fallen due, and neither is negative. A payer has one row in a table of what's
  owed if something is outstanding, and otherwise none. Every call checks that payments never came
  to more than had fallen due by their date, and refuses the book if they did.
- **Cash.** It's a whole number of the smallest coin, is never negative or more than Amount, and
  leaves less than one such coin. Without `smallest_coin` it equals Amount. The coin changes no
  other figure.
- **Credits.** A night is credited on the day that it becomes refundable. But under
  `credits_when_paid`, if anything was collected on it, it's credited on the day that its own refund
  is paid in full. Payments settle a line's nights oldest first, and one date's in the book's order.
- **Returns.** The periods follow the calendar, with no gap or overlap. Each column has exactly the
  amounts that are dated in its period, and tax due is charged less credited plus taxable again.
  Each period brings forward what the one before carried, and uses all of it that it can.

### Only tested
Generated motels are compared with a [model](src/models/clerk.tests) that works one night at a time.
The two have to agree on:
- whether a book gets an answer, which payments count, and which one is named as too large;
- each night's room and share of the rent;
- which of a holder's several rooms is in which stay, and that no stay is listed twice;
- which nights and how many rooms an agreement covers;
- which of a night's two stays decides it, and so when its refund or back tax falls due;
- the count and dates of the nights beside a line, and the dates and order of the rows in `owed`.

Other tests on generated books check these rules:
- Later nights and payments never change an ended period, and later nights never change a refund
  that was due. No payment changes a night's figures.
- Renewing in the same room changes no night's status, and renumbering the rooms changes no figure.
  With no agreement, rooms that a holder takes on one day are each taxed as if alone.
- A booking is never charged again once its tax has stopped. A long stay gets back just what a desk
  that rounds by the bill would have taken, and each row's Cash is accepted as a payment.
- Case and spacing in a name change nothing, nor do punctuation, symbols and accents in a party's.
- Neither the order of agreements, nor how rooms are divided among them, changes what's covered. A
  room that was exempt before any agreement costs no other room its cover.

Only examples test when an agreement renews a room that's past its threshold, which names stay
apart, reading the book, refusing most of its mistakes, adding the library to another project, and
all that the command prints.

The limits on amounts, rates and thresholds are checked as the book is read. Overflow and indexes
are checked at run time where they aren't proved safe, and would stop the program.

Ten years of a full 40-room motel take under a second and about 250 MB, even with 45,000
payments.

## Working on it
A change has to pass `stet prove --thorough`, and then `stet test --thorough --scripts`.

Start at `assess` in [lodging_tax.stet](lodging_tax.stet). It finds the nights and stays, which are
the same for every authority ([src/facts.stet](src/facts.stet)), and then builds each account
([src/accounts.stet](src/accounts.stet)). The central rule is `judge`, in
[src/exemption.stet](src/exemption.stet). The main claims are on `assess`, and on the types `Facts`
and `NightTax`. Their terms begin in [src/account_rules.stet](src/account_rules.stet) and
[src/promises.stet](src/promises.stet).

Each module's tests are beside it. They share the entries and generated motels in src/helpers/. The
slow models in src/models/ call none of the library's rules, and have to stay that way.
