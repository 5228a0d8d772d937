// Breaks bookings into single nights. From here on, a renewal looks like any other night.
import json { Json }
import time { Date }
import ./book { Booking, Name, Party }
import ./mistakes { Mistake }
import ./money { Amount }

// One room for one night.
pub data Night {
  date: Date,
  room: Name,
  guest: Name?,
  payer: Party,
  rent: Amount,
  booking: Size,  // its position in the book
}

pub Night is Json

// Whether the booking is for the night of `day`, and that night has been stayed.
pub spec fn is_stayed(booking: Booking, day: Int, as_of: Date) -> Bool {
  booking.check_in.day_number() <= day <= as_of.day_number()
    and if booking.check_out is some(check_out) { day < check_out.day_number() }
}

pub spec fn Night.day(self) -> Int { @date.day_number() }

pub spec fn Night.is_held_by(self, holder: Party) -> Bool {
  match holder {
    :person(name) => @guest == name
    :company(_) => @payer == holder
  }
}

// How many rooms the holder has on a night, whichever rooms and bookings those are.
pub spec fn room_count(nights: [Night], holder: Party, day: Int) -> Int {
  nights.count(night => night.day() == day and night.is_held_by(holder))
}

// Whether it's one of its booking's nights so far.
pub spec fn Night.is_booked(self, bookings: [Booking], as_of: Date) -> Bool {
  @is_from(bookings) and is_stayed(bookings[@booking], @day(), as_of)
}

// Whether it has its booking's guest and payer.
pub spec fn Night.is_from(self, bookings: [Booking]) -> Bool {
  booking = bookings.get(@booking) else return false
  @guest == booking.guest and match booking.paid_by {
    some(payer) => @payer == payer
    none => @payer is :person(name) and name == @guest
  }
}

// Whether they're in order of booking and then of date, with none repeated.
pub spec fn are_by_booking(nights: [Night]) -> Bool {
  every later in 0..nights.size {
    every earlier in 0..later {
      nights[earlier].booking < nights[later].booking
        or (nights[earlier].booking == nights[later].booking
          and nights[earlier].day() < nights[later].day())
    }
  }
}

// Whether `nights` has each of the bookings' nights so far once, and nothing else.
pub spec fn are_all(nights: [Night], bookings: [Booking], as_of: Date) -> Bool {
  are_by_booking(nights)
    and every night in nights { night.is_booked(bookings, as_of) }
    and every index, booking in bookings {
      every day: Int {
        if is_stayed(booking, day, as_of) { has_night(nights, index, day) }
      }
    }
}

pub spec fn has_night(nights: [Night], booking: Int, day: Int) -> Bool {
  any night in nights { night.booking == booking and night.day() == day }
}

// Lists each booking's nights in turn, up to and including the night of `as_of`. The bookings must
// have passed `mistakes.check`. Fails if two of them have the same room on one night.
pub fn list(bookings: [Booking], as_of: Date) -> List<Night> {
  claim if succeeds { are_all(result, bookings, as_of) }

  var nights = List<Night>(), taken = Map<(Name, Date), Size>()
  for index, booking in bookings {
    invariant are_by_booking(nights)
    invariant every night in nights { night.is_booked(bookings, as_of) and night.booking < index }
    invariant every done in 0..index {
      every day: Int {
        if is_stayed(bookings[done], day, as_of) { has_night(nights, done, day) }
      }
    }

    spec before = nights
    spec first = booking.check_in.day_number()
    payer = booking.payer() else panic("a checked booking has a payer")
    for offset, date in dates_of(booking, as_of) {
      invariant nights.size == before.size + offset
      invariant every at in 0..before.size { nights[at] == before[at] }
      invariant every at in before.size..nights.size {
        nights[at].booking == index
          and nights[at].day() == first + at - before.size
          and nights[at].is_booked(bookings, as_of)
      }

      room = room_on(booking, date)
      other = taken.get_or_insert((room, date), index)
      if other != index {
        fail Mistake { entry: :booking(index), problem: :room_taken(room, date, other) }
      }

      rent = rent_for(booking, offset)
      nights.push(Night { date, room, guest: booking.guest, payer, rent, booking: index })
    }

    prove every day: Int {
      if is_stayed(booking, day, as_of) { has_night(nights, index, day) }
    } by {
      prove nights[before.size + day - first].day() == day
    }
  }

  nights
}

fn dates_of(booking: Booking, as_of: Date) -> List<Date> {
  spec first = booking.check_in.day_number()

  claim every offset, date in result { date.day_number() == first + offset }
  claim every day: Int {
    is_stayed(booking, day, as_of) == (first <= day < first + result.size)
  }

  booking.check_in.through(min(booking.last_night() else as_of, as_of))
}

fn room_on(booking: Booking, date: Date) -> Name {
  latest = booking.room_changes.filter(change => change.on <= date).max_by(change => change.on)
  latest?.room else booking.room
}

fn rent_for(booking: Booking, offset: Size) -> Amount {
  match booking.rent {
    :nightly(rent) => rent
    :weekly(rent) => money.share(rent, 7, offset % 7)
    :total(rent) => {
      check_out = booking.check_out else panic("a checked booking with a total has a check_out")
      money.share(rent, time.days_between(booking.check_in, check_out), offset)
    }
  }
}
