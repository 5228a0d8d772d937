// Decides what counts as one unbroken stay.
//
// A stay belongs to a holder, who is a guest or a company that pays, so a night in a company's room
// is usually part of two stays. A holder with several rooms has several stays at once: that of
// rank 0 lasts while they have at least one room, that of rank 1 while they have at least two, and
// so on. So a stay's length depends on how many rooms are held, and never on which.
import time { Date, DayNumber }
import ./book { Booking, Party }
import ./nights { Night }

pub data Stay { holder: Party, rank: Size, first: DayNumber, last: DayNumber } where first <= last

pub fn Stay.nights(self) -> Int { @last - @first + 1 }

pub data Occupancy {
  stays: List<Stay>,
  stays_of_night: List<List<Size>>,  // for each night, positions in `stays`
}

// One holder's nights on each day, as positions in the list of all nights.
type Calendar = Map<Int, List<Size>>

pub fn find(bookings: [Booking], nights: [Night]) -> Occupancy {
  var occupancy = Occupancy { stays: [], stays_of_night: List.filled(nights.size, []) }
  for holder, calendar in calendars(bookings, nights) {
    // Both of these are by rank.
    var open_stays = List<Size>(), ranked = List<Size>()
    for day, tonight in calendar {
      continuing = min(rooms_held(calendar, day - 1), tonight.size)
      open_stays.truncate(continuing)
      for rank in continuing..tonight.size {
        open_stays.push(occupancy.stays.size)
        occupancy.stays.push(stay_around(holder, calendar, rank, day))
      }

      ranked = rank_nights(nights, ranked[..continuing], tonight)
      for rank, night in ranked { occupancy.stays_of_night[night].push(open_stays[rank]) }
    }
  }

  occupancy
}

// Each calendar is in order of date, and lists a day's cheapest room first.
fn calendars(bookings: [Booking], nights: [Night]) -> Map<Party, Calendar> {
  var order = List.filled_by(nights.size, index => Size(index))
  order.sort_by(index => (nights[index].date, nights[index].rent, nights[index].room[..]))

  var by_holder = Map<Party, Calendar>()
  for index in order {
    night = nights[index]
    for holder in bookings[night.booking].holders() {
      by_holder.get_or_insert(holder, Map()).get_or_insert(night.date.day_number(), []).push(index)
    }
  }

  by_holder
}

fn rooms_held(calendar: Calendar, day: Int) -> Size { calendar.get(day)?.size else 0 }

spec fn is_held(calendar: Calendar, rank: Int, day: Int) -> Bool {
  calendar.get(day) is some(rooms) and rooms.size > rank
}

fn stay_around(take holder: Party, calendar: Calendar, rank: Size, day: DayNumber) -> Stay {
  require rooms_held(calendar, day) > rank

  claim result.holder == old holder and result.rank == rank and result.first <= day <= result.last

  // A stay never spans a night away, and nothing but a night away ends it.
  claim every night in result.first..=result.last { is_held(calendar, rank, night) }
  claim not is_held(calendar, rank, result.first - 1)
  claim not is_held(calendar, rank, result.last + 1)

  var first = day, last = day
  while rooms_held(calendar, first - 1) > rank { first -= 1 }
  while rooms_held(calendar, last + 1) > rank { last += 1 }
  Stay { holder, rank, first, last }
}

// The ways in which a night can follow on from the night before, from the strongest.
type Likeness = same_booking | same_guest_and_room | same_guest | same_room

fn Likeness.holds(self, before: Night, night: Night) -> Bool {
  match self {
    :same_booking => night.booking == before.booking
    :same_guest_and_room => night.room == before.room and night.guest == before.guest
    :same_guest => night.guest is not none and night.guest == before.guest
    :same_room => night.room == before.room
  }
}

// Puts one holder's nights on one day in order of rank. `continuing` has the previous night of each
// stay that goes on, which keeps its booking if it can, or else its guest, or else its room. The
// other nights fill the remaining ranks in the order given.
fn rank_nights(nights: [Night], continuing: [Size], tonight: [Size]) -> List<Size> {
  var ranked = List<Size?>.filled(tonight.size, none), waiting = copy tonight
  for likeness in Likeness.all {
    for rank, before in continuing {
      if ranked[rank] is not none { continue }
      found = waiting.find_where(index => likeness.holds(nights[before], nights[index]))
      if found is some(position) { ranked[rank] = waiting.remove(position) }
    }
  }

  ranked.map(night => night else waiting.remove(0))
}
