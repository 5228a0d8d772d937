# Reviews

## 2027-01-08, at 24a6d8a
One small bug was found, in matching names. None was found in the money, the stays or Cash.

### What was tried
All of it ran through the built command, which calls the library as any other caller does.
- 2,500 generated motels, with thresholds of 7 to 50 nights, two authorities, companies, agreements
  and coins. Shuffling the book changed no period. Each row's Cash was right, and was accepted as a
  payment. Later dates changed no ended period or line, and no booking's tax came back once it had
  stopped. On 300 of them, the figures in `refunds`, `owed` and `filings` matched `json`.
- Books that were cut short, doubled, piped in or in other encodings; repeated and misspelled
  fields; extreme amounts, thresholds and dates; and control characters in names.
- Names with each of 8,560 punctuation marks and symbols, and with each of 1,482 letters in both
  cases.
- Ten years of 40 rooms, with 146,000 bookings, 20,800 agreements or weekly moves, and a year of 300
  company rooms. The slowest took 1.4 s, and the largest 215 MB.

### Bugs
1. **A renewal typed in capitals breaks the stay of a guest whose name has a dotless ı.**

   ```json
   {"authorities": [{"name": "State", "percent": 6.25, "filing": "monthly", "exemption": {
      "after_nights": 30, "refunds_earlier_nights": true,
      "honors_agreements": true, "counts_company_rooms": true}}],
    "bookings": [
      {"guest": "Ayşe Yılmaz", "room": "4", "check_in": "2027-01-04", "check_out": "2027-01-25",
       "rent": {"nightly": 80}},
      {"guest": "AYŞE YILMAZ", "room": "4", "check_in": "2027-01-25", "check_out": "2027-02-15",
       "rent": {"nightly": 80}}]}
   ```

   - **The right answer,** as of 2027-04-30, is one stay of 42 nights, a refund of 150.00 due on
     February 2, and no tax overall. That's what the same spelling twice gives. The second name is
     just the first in capitals. README.md says that names that differ only in case are one guest,
     and SPEC.md says that renewing never breaks a stay.
   - **The program** prints "None." in `stays` and `owed`, and files 210.00 of tax, with no warning.
   - No other letter does this. NOTES.md says that ı is a letter of its own, but also that case is
     ignored, and here those two rules meet.

### For the owner to decide
README.md or NOTES.md gives the rule behind each of these, so they aren't counted as bugs. Unless
it says otherwise, each has the authority above, and a check-in on January 4 at 80.00 nightly.
1. **A refund is offered on the morning of night 30.** For a guest with no check-out, `owed` on
   February 2 says to pay 150.00, since tonight counts by default. If she's paid and then leaves
   that day, every command refuses the book, and there's no way to record the money that went out.
2. **Odd cents hold back a whole credit.** Under `credits_when_paid`, with nickels and 149.97
   collected, paying the Cash of 149.95 leaves all 150.00 uncredited until 0.02 more is entered.
3. **Cash is never rounded up.** With nickels, 71.89 is 71.85. That agrees with SPEC.md, and is
   still the open question in NOTES.md.
4. **Two guests with one name are one guest.** José Peña for 15 nights and then Jose Pena for 20
   earn the first spelling 150.00. So do 35 one-night guests who are all entered as "Walk-in".
5. **A desk that rounds another way.** At 50.00 nightly with no `tax_collected`, the refund is
   93.90, though a desk that rounded once took 93.75. At 49.99 nightly for 40 nights, with 93.73
   entered for the first 30, 0.13 is refunded even where earlier nights aren't refunded.
6. **An agreement can go to the wrong room.** Acme has Bob's room for 90 nights. On his night 20 it
   signs for one more room, which is Cy's for 60. Where earlier nights aren't refunded, Bob's room
   takes the agreement, and Cy's is taxed 150.00.
7. **A move that's entered as a new booking.** A guest of 40 nights moves to a room at 100.00, and
   takes another at 40.00 for three nights. Her own room is taxed 18.75, and the short one is free.
8. **A company's overlapping rooms.** With one room on nights 1 to 20 and another on nights 15 to
   69, the second is taxed 30.00, though it's kept for 55 nights.
9. **Raising `tax_collected` changes a filed return.** Under `credits_when_paid`, with 100.00
   collected and refunded, February credits 150.00. Raising it to 150.00 takes that credit away.
10. **A payment that's entered twice counts twice,** if both fit in what's owed. The same 50.00
    twice leaves 50.00 of a 150.00 refund, with no warning.

## 2027-01-08, a second review, at 40fc4ce
One bug was found: room numbers can change the tax and the refunds. The code is as it was in the
review above, so that one's bug is still open too.

### What was tried
- 1,000 generated motels whose guests often arrive together, with rate changes, flat taxes and all
  three kinds of rent. Renumbering the rooms changed the total tax on 52 of them (see the bug).
  Renaming a party or adding strangers changed nothing, and agreements never raised the total tax.
- On the same motels, each night's rent and full tax matched a sum in exact fractions, and the
  figures in `nights` and `stays` matched `json`. Paying every line left nothing owed and the right
  Taxable rent, and a payment on the as-of date counted.
- The library from another project, with books made in code, a refusal, and books and answers
  written to JSON and read back.
- About 50 odd ways to write a value, such as "1,080", 80.005, two rents, null or February 30. Each
  was read rightly or refused. Also 15 pairs of whole names, and today's date in four time zones.
- Ten years of 40 rooms under five authorities with 120 rate changes each, an airline with 73,000
  stays and 522 agreements, and a check-in typed as the year 0027. The slowest took 0.7 s and 483 MB.

### Bugs
1. **When two rooms are taken on one day at one rent, their numbers decide the tax and the refund.**

   ```json
   {"authorities": [{"name": "State", "percent": 6.25, "filing": "monthly", "exemption": {
      "after_nights": 30, "refunds_earlier_nights": true,
      "honors_agreements": true, "counts_company_rooms": true}}],
    "bookings": [
      {"guest": "Bob", "room": "2", "check_in": "2027-01-04", "check_out": "2027-02-13",
       "rent": {"nightly": 80}, "paid_by": {"company": "Acme"}},
      {"guest": "Cy", "room": "1", "check_in": "2027-01-04", "check_out": "2027-01-09",
       "rent": {"nightly": 80}, "paid_by": {"company": "Acme"}}]}
   ```

   - **The right answer,** as of 2027-04-30, is a refund of 150.00 for Bob's first 30 nights, and
     25.00 of tax for Cy's 5. NOTES.md says that a company's rooms are counted "whichever rooms they
     are", and that "one room for 40 nights and a second for 5 of them are a stay of 40 and a stay
     of 5". By its rule 5, the stay of 5 is taxed. No rule gives a room's number any weight.
   - **The program** refunds 175.00 for 35 nights, and files no tax overall, with no warning. With
     the two room numbers swapped, it gives the right answer. If Cy stays 29 nights, it refunds
     295.00, and 145.00 too little is filed. Bob in room 9 and Cy in room 10 go wrong too.
   - **It can also pay the wrong person.** Take the same rooms and dates, with Ann as the guest of
     both and no company. She pays for room 2, and the person Joan pays for room 1. Ann should get
     150.00, as she does with the numbers swapped. The program gives her 125.00, and Joan 25.00.

### For the owner to decide
These follow a written rule, or could fairly be wanted, so they aren't counted as bugs. Unless it
says otherwise, each has the authority above, and a check-in on January 4 at 80.00 nightly.
1. **A cheaper short room takes the long stay,** by the rule "cheapest first". In the bug's book,
   with Cy at 60.00, Acme gets 168.75 and no night is taxed, even with Bob in room 1. A guest with a
   room at 120.00 for 40 nights, and one at 40.00 for the first 5, gets 200.00 and not 225.00.
2. **Back tax for agreements that were kept.** Earlier nights aren't refunded. Acme signs for Bob's
   nights 1 to 35, and for Cy's nights 20 to 59, and both stay just as promised. On the day that
   Bob leaves, Acme owes 80.00 for a broken agreement.
3. **A company's agreement does nothing if `counts_company_rooms` is false,** even with one guest
   throughout and `honors_agreements` true. Where earlier nights aren't refunded, Bob's 60 agreed
   nights are taxed 150.00. Neither README.md nor NOTES.md says so.
4. **Back tax is asked for on the morning of a renewal.** Dee signs for 60 nights, and books by the
   week. On January 11, until her second week is entered, `owed` says to collect 35.00. If that's
   entered as a payment and she then renews, the book is refused.
5. **Back tax can be asked for twice.** Dee books 7 nights and then 5, and leaves owing 60.00. If
   all of it is entered in her last booking's `tax_collected`, `owed` still asks for 35.00.
6. **A `tax_collected` that isn't kept up cuts the refund, but not the credit.** With no check-out
   and just the first week's 35.00 entered, the guest gets 35.00, and the motel is credited 150.00.
7. **Prepaid tax can't be handed back at once.** A guest pays 300.00 of tax for 60 nights. On night
   30 only 150.00 is owed, and a payment of all 300.00 on that day is refused, even as of April 30.
8. **A rate change drops the flat tax unless it's repeated.** With `per_night` 2.00, a change that
   gives only `on` and `percent` ends the 2.00, with no warning.
9. **Rooms "4" and "04" are two rooms.** One booking of 40 nights, entered once under each, is
   accepted and refunded 300.00.
10. **Greek names lose their accents in capitals.** "Νίκος Παππάς" for 20 nights and then "ΝΙΚΟΣ
    ΠΑΠΠΑΣ" for 20 are two guests, who get no refund. So are the Russian "Пётр" and "Петр".
