// Breaks bookings into single nights. From here on, a renewal looks like any other night.
import json { Json }
import time { Date }
import ./book { Booking, Name, Party }
import ./mistakes { Mistake }
import ./money { Amount }

// One room for one night.
pub data Night {
  date: Date,
  room: Name,
  guest: Name?,
  payer: Party,
  rent: Amount,
  booking: Size,  // its position in the book
}

pub Night is Json

// Lists each booking's nights in turn, up to and including the night of `as_of`. The bookings must
// have passed `mistakes.check`. Fails if two of them have the same room on one night.
pub fn list(bookings: [Booking], as_of: Date) -> List<Night> {
  var nights = List<Night>(), taken = Map<(Name, Date), Size>()
  for index, booking in bookings {
    payer = booking.payer() else panic("a checked booking has a payer")
    for offset, date in dates_of(booking, as_of) {
      room = room_on(booking, date)
      other = taken.get_or_insert((room, date), index)
      if other != index {
        fail Mistake { entry: :booking(index), problem: :room_taken(room, date, other) }
      }

      rent = rent_for(booking, offset)
      nights.push(Night { date, room, guest: booking.guest, payer, rent, booking: index })
    }
  }

  nights
}

fn dates_of(booking: Booking, as_of: Date) -> List<Date> {
  booking.check_in.through(min(booking.last_night() else as_of, as_of))
}

fn room_on(booking: Booking, date: Date) -> Name {
  latest = booking.room_changes.filter(change => change.on <= date).max_by(change => change.on)
  latest?.room else booking.room
}

fn rent_for(booking: Booking, offset: Size) -> Amount {
  match booking.rent {
    :nightly(rent) => rent
    :weekly(rent) => money.share(rent, 7, offset % 7)
    :total(rent) => {
      check_out = booking.check_out else panic("a checked booking with a total has a check_out")
      money.share(rent, time.days_between(booking.check_in, check_out), offset)
    }
  }
}
