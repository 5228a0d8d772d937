// Books with something owed, for the examples of payments, cash, credits and filings.
import ../book { Book, Payment }
import ../money { Amount, Coin }
import ./samples {
  agreement, ann, back_tax, book_for, booking, dee, february, march, refund, state, with_collected,
}

// $150 falls due to Ann on February 2.
pub fn anns_book(payments: List<Payment>) -> Book {
  book_for(state, [booking("Ann", "4", 4, none)], payments: payments)
}

pub fn repaid_in_two_parts() -> Book {
  anns_book([refund(:person(" a nn"), march(5), 50), refund(ann, february(2), 100)])
}

// The desk went on taking Ann's tax, so $5 more falls due on each of February 3 to 7.
pub fn overcharged(payments: List<Payment>) -> Book {
  overtaxed = with_collected(booking("Ann", "4", 4, february(8)), state, 175)
  book_for(state, [overtaxed], payments: payments)
}

// Dee owes $60 from February 6, and pays $40 of it. Then $150 falls due to her on April 24.
pub fn dees_book() -> Book {
  Book {
    authorities: [state],
    bookings: [booking("Dee", "7", 25, february(6)), booking("Dee", "7", march(26), none)],
    agreements: [agreement(dee, 25, march(25))],
    payments: [back_tax(dee, march(3), 40)],
  }
}

// Dee signs for 60 nights from January 4, but has only booked the first 7.
pub fn dees_first_week() -> Book {
  book_for(state, [booking("Dee", "7", 4, 11)], [agreement(dee, 4, 64)])
}

// All that was `collected` falls due to Ann on February 2.
pub fn anns_cash_book(collected: Amount, smallest_coin: Coin?) -> Book {
  entry = with_collected(booking("Ann", "4", 4, none), state, collected)
  Book { ..book_for(state, [entry]), smallest_coin }
}
