# Reviews

## 2027-01-08, at 24a6d8a
One small bug was found, in matching names. None was found in the money, the stays or Cash.

### What was tried
All of it ran through the built command, which calls the library as any other caller does.
- 2,500 generated motels, with thresholds of 7 to 50 nights, two authorities, companies, agreements
  and coins. Shuffling the book changed no period. Each row's Cash was right, and was accepted as a
  payment. Later dates changed no ended period or line, and no booking's tax came back once it had
  stopped. On 300 of them, the figures in `refunds`, `owed` and `filings` matched `json`.
- Books that were cut short, doubled, piped in or in other encodings; repeated and misspelled
  fields; extreme amounts, thresholds and dates; and control characters in names.
- Names with each of 8,560 punctuation marks and symbols, and with each of 1,482 letters in both
  cases.
- Ten years of 40 rooms, with 146,000 bookings, 20,800 agreements or weekly moves, and a year of 300
  company rooms. The slowest took 1.4 s, and the largest 215 MB.

### Bugs
1. **A renewal typed in capitals breaks the stay of a guest whose name has a dotless ı.**

   ```json
   {"authorities": [{"name": "State", "percent": 6.25, "filing": "monthly", "exemption": {
      "after_nights": 30, "refunds_earlier_nights": true,
      "honors_agreements": true, "counts_company_rooms": true}}],
    "bookings": [
      {"guest": "Ayşe Yılmaz", "room": "4", "check_in": "2027-01-04", "check_out": "2027-01-25",
       "rent": {"nightly": 80}},
      {"guest": "AYŞE YILMAZ", "room": "4", "check_in": "2027-01-25", "check_out": "2027-02-15",
       "rent": {"nightly": 80}}]}
   ```

   - **The right answer,** as of 2027-04-30, is one stay of 42 nights, a refund of 150.00 due on
     February 2, and no tax overall. That's what the same spelling twice gives. The second name is
     just the first in capitals. README.md says that names that differ only in case are one guest,
     and SPEC.md says that renewing never breaks a stay.
   - **The program** prints "None." in `stays` and `owed`, and files 210.00 of tax, with no warning.
   - No other letter does this. NOTES.md says that ı is a letter of its own, but also that case is
     ignored, and here those two rules meet.

### For the owner to decide
README.md or NOTES.md gives the rule behind each of these, so they aren't counted as bugs. Unless
it says otherwise, each has the authority above, and a check-in on January 4 at 80.00 nightly.
1. **A refund is offered on the morning of night 30.** For a guest with no check-out, `owed` on
   February 2 says to pay 150.00, since tonight counts by default. If she's paid and then leaves
   that day, every command refuses the book, and there's no way to record the money that went out.
2. **Odd cents hold back a whole credit.** Under `credits_when_paid`, with nickels and 149.97
   collected, paying the Cash of 149.95 leaves all 150.00 uncredited until 0.02 more is entered.
3. **Cash is never rounded up.** With nickels, 71.89 is 71.85. That agrees with SPEC.md, and is
   still the open question in NOTES.md.
4. **Two guests with one name are one guest.** José Peña for 15 nights and then Jose Pena for 20
   earn the first spelling 150.00. So do 35 one-night guests who are all entered as "Walk-in".
5. **A desk that rounds another way.** At 50.00 nightly with no `tax_collected`, the refund is
   93.90, though a desk that rounded once took 93.75. At 49.99 nightly for 40 nights, with 93.73
   entered for the first 30, 0.13 is refunded even where earlier nights aren't refunded.
6. **An agreement can go to the wrong room.** Acme has Bob's room for 90 nights. On his night 20 it
   signs for one more room, which is Cy's for 60. Where earlier nights aren't refunded, Bob's room
   takes the agreement, and Cy's is taxed 150.00.
7. **A move that's entered as a new booking.** A guest of 40 nights moves to a room at 100.00, and
   takes another at 40.00 for three nights. Her own room is taxed 18.75, and the short one is free.
8. **A company's overlapping rooms.** With one room on nights 1 to 20 and another on nights 15 to
   69, the second is taxed 30.00, though it's kept for 55 nights.
9. **Raising `tax_collected` changes a filed return.** Under `credits_when_paid`, with 100.00
   collected and refunded, February credits 150.00. Raising it to 150.00 takes that credit away.
10. **A payment that's entered twice counts twice,** if both fit in what's owed. The same 50.00
    twice leaves 50.00 of a 150.00 refund, with no warning.
