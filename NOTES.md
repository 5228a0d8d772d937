# Notes

## Open questions
None.

## Rules that must always hold
1. Changing rooms or renewing weekly never breaks a stay. Only a night away does.
2. Each authority's threshold is judged separately.
3. Earlier nights are refunded only where the authority's rule allows it.
4. A refund is never more than the tax collected on those nights, even by a cent.
5. No night ends up tax-free unless its stay reaches the threshold.
6. Each night's tax is filed exactly once. Later nights and later payments never change a period
   that has ended.
7. The full taxes of a bill's first nights, however many, add up to their tax rounded once.
8. For each payer, authority and kind, what's paid plus what's owed is exactly what has fallen due,
   and neither is ever negative.
9. Each credit is used once: all periods' To pay, less the last Carried forward, is the nights' tax
   plus the credits still waiting for a refund to be paid.
10. Cash is a whole number of the smallest coin, and is less than one such coin from Amount. It's
    never rounded up, even where the coin above is nearer.
11. `smallest_coin` changes no figure but Cash.
12. Renumbering the rooms never changes any tax, refund or return.
13. Under `credits_when_paid`, a night's credit waits only for that night's own refund.

## Other rules
- With a threshold of 30, nights 1 to 30 are charged, and night 31 is the first that isn't. Where
  earlier nights are refunded, all 30 fall due on the date of night 30.
- A threshold is a number of nights. It can't be in months or change on a date, as a rate can.
- Guests, companies and rooms are known by name, ignoring case, all spaces and characters that
  don't show. So "De Luca" is "DeLuca", and "Li Nan" is "Lin An". Two guests with the same name need
  to be told apart in the book.
- In the names of people and companies, wherever they appear, punctuation, symbols and the accents
  on Latin and Greek letters are ignored too, and ı matches i. Marks in other scripts count. A name
  of which nothing would be left, such as "?", is matched as a room's is. An authority's name has to
  match exactly. Reports show the first spelling in the bookings.
- The strokes of ø, ł, đ, ħ and ŧ are accents, so "Łukasz" is "Lukasz". So are Greek breathings and
  the dots of ϊ. The apostrophes ʻ and ʼ are punctuation, though Unicode calls them letters. Letters
  of their own, such as æ and ð, still count, so "Cæsar" isn't "Caesar".
- A guest's stay goes on whoever pays, and even if a bill is unpaid. A company's stay goes on only
  while the company pays. Either stay can exempt a night, but the two are never joined end to end.
- A company's several rooms are counted by how many it pays for each night, whichever rooms they
  are. One room for 40 nights and a second for 5 of them are a stay of 40 and a stay of 5. The same
  goes for a guest with several rooms. So if a company has one room on nights 1 to 20 and another
  on nights 15 to 69, the second is taxed on nights 15 to 20, though it's kept for 55.
- Among a holder's several rooms, each stay keeps its booking if it can, or else its guest, or else
  its room. Other rooms go to the longest stay cheapest first, and in the book's order at one rent.
- When a room is given up, the newest stay ends. Of stays that began on one day, those whose booking
  goes on or is renewed are kept first, then those whose guest does, and then those whose room does.
  Each of that night's rooms counts for just one stay. Among equals, the first to get a room is
  kept.
- But if an agreement of their holder was in effect on any of those stays' nights before that day,
  they all count as equals. An agreement is in effect from the later of its signing and its check-in
  until its check-out, even if it's too short or no authority honors it.
- So if a guest moves by a new booking and takes a second room that day, her stay goes on in her old
  room if she keeps it, or else in the cheaper. A move in `room_changes` keeps its stay.
- Where the rule honors a written agreement, tax stops from the day it takes effect. If the stay
  then ends short, the nights that it covered are taxable again on the day of check-out, unless they
  wait for another stay, as below. No rule makes an agreement compulsory. One that's signed by a
  relative who pays doesn't cover the guest.
- An agreement has to promise the threshold's number of nights, counted from its own check-in or
  the start of the stay, whichever is later. So a guest who signs on night 20 for just 20 more gets
  nothing from it. If the holder has more rooms than it's for, it goes to the longest held of those
  that the holder's own stays and agreements haven't freed.
- An agreement names no room. A stay can't take one if the first night that it would cover is after
  the stay's threshold night, except as a renewal: the stay has used an agreement whose check-out
  is on or after the day that the new one takes effect (the later of its signing and its check-in).
  An agreement that isn't taken waits for another of its holder's stays.
- A room uses one agreement at a time, so a holder's agreements add up while they overlap. Of those
  that begin together, the shortest is used first. If no room has taken an agreement by the time
  that an earlier one runs out, it renews that one, if the rule above allows.
- A night that a company's agreement covered is exempt for good once the company's stay or its
  guest's own reaches the threshold. It's taxable again only when both have ended short. Such an
  agreement covers nothing where the rule doesn't count company rooms.
- If a guest's own agreement is broken while the company's stay could still refund the night, it
  stays exempt for now, until that stay reaches the threshold or ends.
- Tax is rounded once for each bill and each authority. A bill is one night of a nightly rent, each
  seven nights from a booking's check-in for a weekly rent, and the whole booking for a total rent.
  The exact percentage tax on the bill's nights so far, each at its own rent and its own date's
  rate, is rounded to the cent, half a cent up. A night's full tax is that figure less the same
  figure for the night before, plus its flat tax.
- The odd cents of a weekly or total rent go to its first nights.
- `tax_collected` is applied to a booking's nights in order, each up to its full tax, and any excess
  goes to its last night. Tax that was collected on an exempt night is refundable whatever the rule
  says of earlier nights. An excess on a taxable night is shown as collected, and isn't refunded.
- A refund goes to whoever paid for the night. Every line of refunds or back tax stays listed once
  it's paid. But back tax leaves the list once it's in `tax_collected`, so the same money can't be a
  payment too.
- A payment settles its payer's lines of its kind and authority that are due by its date, oldest
  first. Nothing is set off between refunds and back tax, or between authorities. A payment after
  the as-of date doesn't count. Payments change no night's figures, nor Collected or Refunded.
- A refund, or tax that's owed again, goes in the return for the period in which it falls due, paid
  or not. An earlier return's tax due is never amended. But `tax_collected` has no dates, so back
  tax that's entered there shows as collected in the period of its nights, even one that was filed.
- Under `credits_when_paid`, a refundable night's full tax is credited, and its rent comes off
  Taxable rent, on the day that its own refund is paid in full. A night on which nothing was
  collected is credited when it becomes refundable.
- Payments on a line settle its nights oldest first, and one date's nights in the book's order. Tax
  that was wrongly taken on an exempt night has its place in that order, and earns no credit.
- Raising `tax_collected` afterwards is a correction of the book, and may move a credit, even out of
  a period that was filed.
- A period's tax due may be negative. It's then carried forward against that authority's later
  periods, with no time limit. Quarters and years follow the calendar. Correcting the book does
  change earlier periods, and so does changing `credits_when_paid`.
- A book is refused if a room is booked twice on a night so far, or if an agreement's party has no
  booking. An amount can't be negative or above $1,000,000,000, which keeps totals within 64 bits.
- A book is refused if a rate change of any date leaves out `per_night`, and the rate just before it
  by date has a flat tax above zero. The earliest such change is named.
- A book is refused if a payment of any date has an unknown authority, a payer who paid for no
  booking, or an amount of zero. If it has no other mistake, it's refused if a payment that counts
  is more than was still owed on its date. Either way, the payment that's named is the first by
  date, and then in the book's order, whatever its authority and kind.
