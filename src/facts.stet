// What happened at the motel up to the night of `as_of`. It's the same for every authority.
import time { Date }
import ./book { Agreement, Book, Booking, Payment, PaymentKind, respelled }
import ./mistakes { Mistake }
import ./nights { Night, are_all }
import ./payments { NumberedPayment, counted }
import ./stays { Occupancy }

pub type Facts {
  pub readonly as_of: Date,
  pub readonly bookings: List<Booking>,
  pub readonly agreements: List<Agreement>,
  pub readonly payments: List<Payment>,  // as in the book, so some may be after `as_of`
  pub readonly nights: List<Night>,      // each booking's in turn
  pub readonly occupancy: Occupancy,
}
  // Every booked night so far is listed once, and is in one whole stay of each of its holders.
  claim are_all(@nights, @bookings, @as_of)
  claim @occupancy.describes(@nights)

// The entries must have passed `mistakes.check`. Fails if a room is booked twice on one night.
pub fn Facts.new(
  take bookings: List<Booking>,
  take agreements: List<Agreement>,
  take payments: List<Payment>,
  as_of: Date,
) -> Facts {
  claim if succeeds {
    identical(result.bookings, old bookings)
      and result.agreements == old agreements
      and result.payments == old payments
      and result.as_of == as_of
  }

  all_nights = nights.list(bookings, as_of)
  occupancy = stays.find(bookings, agreements, all_nights)
  Facts { as_of, bookings, agreements, payments, nights: all_nights, occupancy }
}

// The facts that `assess` finds in a book as it was entered.
pub spec fn facts_of(entered: Book, as_of: Date) -> Facts fails Mistake {
  unified = respelled(entered.bookings, entered.agreements, entered.payments)
  Facts(unified.0, unified.1, unified.2, as_of)
}

// Returns where the nights of the booking at `index` end.
pub fn Facts.end_of(self, index: Size) -> Size {
  claim result <= @nights.size
  claim every at, night in @nights { (at < result) == (night.booking <= index) }

  @nights.partition_point(night => night.booking <= index)
}

pub fn Facts.payments_of(self, authority: Str, kind: PaymentKind) -> List<NumberedPayment> {
  counted(@payments, authority, kind, @as_of)
}
