// Groups the nights by holder and by day. A holder is a guest, or a company that pays.
part proofs/calendars

import ./book { Booking, Party }
import ./nights { Night, room_count }

// One holder's nights on each day, as positions in the list of all nights.
pub type Calendar = Map<Int, List<Size>>

pub fn days_of(calendar: Calendar) -> List<Int> {
  claim every day: Int { result.has(day) == calendar.has(day) }
  claim every later in 0..result.size {
    every earlier in 0..later { result[earlier] < result[later] }
  }

  calendar.keys().sorted()
}

pub fn rooms_held(calendar: Calendar, day: Int) -> Size { calendar.get(day)?.size else 0 }

pub spec fn is_held(calendar: Calendar, rank: Int, day: Int) -> Bool {
  calendar.get(day) is some(held) and held.size > rank
}

// Returns the first of the days in a row, up to `day`, on which there are more than `rank` rooms.
pub fn held_since(calendar: Calendar, rank: Size, day: Int) -> Int {
  var first = day
  while rooms_held(calendar, first - 1) > rank { first -= 1 }
  first
}

// Whether the calendar has each of the holder's nights once, under its own day, and nothing else.
pub spec fn is_calendar_of(calendar: Calendar, holder: Party, nights: [Night]) -> Bool {
  every day: Int { rooms_held(calendar, day) == room_count(nights, holder, day) }
    and every day, tonight in calendar { are_nights_on(tonight, holder, day, nights) }
    and every night in nights {
      if night.is_held_by(holder) { calendar.has(night.day()) }
    }
}

pub spec fn are_nights_on(positions: [Size], holder: Party, day: Int, nights: [Night]) -> Bool {
  positions.all_distinct(index => index) and every index: Size {
    positions.has(index) == is_night_on(index, holder, day, nights)
  }
}

pub spec fn is_night_on(index: Int, holder: Party, day: Int, nights: [Night]) -> Bool {
  nights.get(index) is some(night) and night.day() == day and night.is_held_by(holder)
}

// Whether it has each position below `size` once.
pub spec fn is_ordering(order: [Size], size: Int) -> Bool {
  is_permutation(order.map(index => Int(index)), range_list(0, size))
}

// Returns each holder's calendar. The holders and each day's nights follow the given `order`.
pub fn list(bookings: [Booking], nights: [Night], order: [Size]) -> Map<Party, Calendar> {
  proved require every night in nights { night.is_from(bookings) }
  proved require is_ordering(order, nights.size)

  claim every holder, calendar in result { is_calendar_of(calendar, holder, nights) }
  claim every night in nights {
    every holder: Party {
      if night.is_held_by(holder) { result.has(holder) }
    }
  }

  var by_holder = Map<Party, Calendar>()
  for at, index in order {
    invariant every party: Party {
      every day: Int {
        listed(by_holder, party, day) == nights_on(order[..at], party, day, nights)
      }
    }

    night = nights[index]
    holders = bookings[night.booking].holders()
    spec before = by_holder
    prove every party: Party { holders.has(party) == night.is_held_by(party) }
    prove holders.all_distinct(party => party)
    for done, holder in holders {
      invariant every party: Party {
        every day: Int {
          listed(by_holder, party, day)
            == if day == night.day() and holders[..done].has(party) {
              listed(before, party, day) + [index]
            } else {
              listed(before, party, day)
            }
        }
      }

      by_holder.get_or_insert(holder, Map()).get_or_insert(night.date.day_number(), []).push(index)
    }
  }

  prove every holder, calendar in by_holder { is_calendar_of(calendar, holder, nights) } by {
    finds_every_night(order, holder, nights)
    prove every day: Int {
      rooms_held(calendar, day) == listed(by_holder, holder, day).size
    }

    prove every day, tonight in calendar { tonight == listed(by_holder, holder, day) }
    prove every night in nights {
      if night.is_held_by(holder) { listed(by_holder, holder, night.day()).size > 0 }
    }
  }

  prove every holder: Party {
    every night in nights {
      if night.is_held_by(holder) { listed(by_holder, holder, night.day()).size > 0 }
    }
  } by {
    finds_every_night(order, holder, nights)
  }

  by_holder
}
