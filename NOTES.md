# Notes

## Open questions
None.

## Rules that must always hold
1. Changing rooms or renewing weekly never breaks a stay. Only a night away does.
2. Each authority's threshold is judged separately.
3. Earlier nights are refunded only where the authority's rule allows it.
4. A refund is never more than the tax collected on those nights, even by a cent.
5. No night ends up tax-free unless its stay reaches the threshold.
6. Each night's tax is filed exactly once. Later nights and later payments never change a period
   that has ended.
7. The full taxes of a bill's first nights, however many, add up to their tax rounded once.
8. For each payer, authority and kind, what's paid plus what's owed is exactly what has fallen due,
   and neither is ever negative.
9. Each credit is used once: all periods' To pay, less the last Carried forward, is the nights' tax
   plus the credits still waiting for a refund to be paid.
10. Cash is a whole number of the smallest coin, and is less than one such coin from Amount. It's
    never rounded up, even where the coin above is nearer.
11. `smallest_coin` changes no figure but Cash.
12. Renumbering the rooms never changes any tax, refund or return.
13. Under `credits_when_paid`, a night's credit waits only for that night's own refund.

## Other rules
These add to what [SPEC.md](SPEC.md) and [README.md](README.md) say.

### Stays
- **Thresholds.** With a threshold of 30, night 31 is the first that isn't charged. Where earlier
  nights are refunded, all 30 fall due on the date of night 30. A threshold can't be in months, or
  change on a date as a rate can.
- **Names.** Guests, companies and rooms are matched without case, spaces or characters that don't
  show, so "Li Nan" is "Lin An". People and companies also lose the punctuation, symbols and accents
  that README.md lists. Those take in the apostrophes ʻ and ʼ, the strokes of ø, ł, đ, ħ and ŧ,
  Greek breathings and the dots of ϊ, but not other scripts' marks or letters such as æ and ð. A
  name of which nothing would be left, such as "?", is matched as a room's is. An authority's name
  has to match exactly. Reports show the first spelling in the bookings.
- **Whose stay.** A guest's stay goes on whoever pays, and even if a bill is unpaid. A company's
  goes on only while it pays. Either can exempt a night, but the two are never joined end to end.
- **Several rooms.** A holder's stays follow how many rooms they have each night, whichever rooms
  those are. So if a company has one room on nights 1 to 20 and another on nights 15 to 69, the
  second is taxed on nights 15 to 20, though it's kept for 55.
- **Choosing among rooms.** Each stay keeps its booking if it can, or else its guest, or else its
  room. Other rooms go to the longest stay cheapest first, and in the book's order at one rent.
  When a room is given up, the newest stay ends. Stays that began together are kept in that same
  order of booking (or its renewal), guest and room, with each room counting for just one stay, and
  then by which got a room first. That last test alone decides if an agreement of their holder was
  in effect on any of their earlier nights, even one that's too short or that no authority honors.

### Agreements
- **When one counts.** It's in effect from the later of its signing and its check-in until its
  check-out, and where it's honored, tax stops on the first of those days. It has to promise the
  threshold's number of nights, counted from its own check-in or the start of the stay, whichever is
  later. One that's signed by a relative who pays doesn't cover the guest. None is ever compulsory.
- **Which stay gets it.** It goes to the longest held of the rooms that the holder's own stays and
  agreements haven't freed. A room uses one at a time, so agreements add up while they overlap, and
  of those that begin together the shortest is used first. One that isn't taken waits for another of
  its holder's stays, or for an earlier agreement to run out. But after its threshold night, a stay
  can take one only as a renewal: it must have used an agreement whose check-out is on or after the
  day that the new one takes effect.
- **Kept or broken.** A covered night is decided by the signer's stay. The night's other stay joins
  in if the signer is a company, or if the rule counts that stay and refunds earlier nights. The
  night is exempt for good once any of those reaches the threshold. If they all end short, it's
  taxable again on the day of the last check-out.

### Money
- **Bills.** A weekly bill is each seven nights from the booking's check-in, and the odd cents of a
  weekly or total rent go to its first nights. For each authority, a night's full tax is the rounded
  percentage tax on its bill so far, less the same figure for the night before, plus its flat tax.
- **Tax collected.** Any excess in `tax_collected` goes to the booking's last night. If that night
  is taxable, the excess is shown as collected, and isn't refunded.
- **Payments and credits.** A payment settles only lines that are due by its date, and nothing is
  set off between refunds and back tax, or between authorities. Tax that was wrongly taken on an
  exempt night is settled in the same order as any other, and earns no credit. A night's credit is
  its full tax, and its rent comes off Taxable rent on the same day.
- **Returns.** Refunded and Taxable again go in the period in which they fall due, paid or not, and
  no payment changes Collected. A negative tax due is carried forward with no time limit.
- **Corrections.** Correcting the book or changing `credits_when_paid` can change a period that was
  filed. `tax_collected` has no dates, so back tax that's entered there shows as collected in the
  period of its nights, and raising it may move a credit out of a period.

### Refusals
- A book is refused if a room is booked twice on a night so far, or if an agreement's party has no
  booking. An amount can't be negative or above $1,000,000,000, which keeps totals within 64 bits.
- A rate change that wrongly leaves out `per_night` is refused whatever its date, and the earliest
  is named.
- A payment of any date is refused for an unknown authority, a payer who paid for no booking, or an
  amount of zero. One that's too large is refused only once it counts, and if the book has no other
  mistake. Either way, the first by date and then in the book's order is named, whatever its
  authority and kind.
