# Notes

## Open questions
SPEC.md is a short brief, so these were decided here. Check them against the real ordinances.

1. **Is the threshold night itself taxed?** Yes. With a threshold of 30, nights 1 to 30 are
   charged, and night 31 is the first that isn't. Where earlier nights are refunded, all 30 fall
   due on the date of night 30.
2. **How are a company's several rooms counted?** By how many it pays for each night, whichever
   rooms they are. One room for 40 nights and a second for 5 of them are a stay of 40 and a stay of
   5. The same goes for a guest with several rooms.
3. **What does a written agreement do?** Where the rule honors it, tax stops from the day it's
   signed, if it promises enough nights to reach the threshold. If the stay then ends short, those
   nights are taxable again on the day of check-out. No rule makes an agreement compulsory.
4. **Which return takes a refund, or tax that's owed again?** The one for the period in which that
   happens. Earlier returns are never amended.
5. **Can a threshold be in months, or change on a date?** No. It's a number of nights, and only
   rates have dates.

## Rules that must always hold
1. Changing rooms or renewing weekly never breaks a stay. Only a night away does.
2. Each authority's threshold is judged separately.
3. Earlier nights are refunded only where the authority's rule allows it.
4. A refund is never more than the tax collected on those nights, even by a cent.
5. No night ends up tax-free unless its stay reaches the threshold.
6. Each night's tax is filed exactly once, and later nights never change a period that has ended.
