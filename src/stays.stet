// Decides what counts as one unbroken stay.
//
// A stay belongs to a holder, who is a guest or a company that pays, so a night in a company's room
// is usually part of two stays. A holder with several rooms has several stays at once: that of
// rank 0 lasts while they have at least one room, that of rank 1 while they have at least two, and
// so on. So a stay's length depends on how many rooms are held, and never on which. Which room
// is in which stay is left to rooms.stet, and every claim here holds whatever it chooses.
part proofs/stays

import time { Date, DayNumber }
import ./book { Agreement, Booking, Party }
import ./calendars {
  Calendar, are_nights_on, days_of, held_since, is_calendar_of, is_held, is_night_on, rooms_held,
}
import ./nights { Night, room_count }
import ./rooms

pub data Stay { holder: Party, rank: Size, first: DayNumber, last: DayNumber } where first <= last

pub fn Stay.nights(self) -> Int { @last - @first + 1 }

// Whether the holder has enough rooms on each of its nights, and too few just before and after.
pub spec fn Stay.is_whole(self, nights: [Night]) -> Bool {
  room_count(nights, @holder, @first - 1) <= @rank
    and room_count(nights, @holder, @last + 1) <= @rank
    and every day in @first..=@last { room_count(nights, @holder, day) > @rank }
}

pub type Occupancy {
  pub readonly stays: List<Stay>,
  pub readonly stays_of_night: List<List<Size>>,  // for each night, positions in `stays`
}
  claim every positions in @stays_of_night { have_different_holders(@stays, positions) }

// Whether each position has a stay, and no two of those have the same holder.
spec fn have_different_holders(stays: [Stay], positions: [Size]) -> Bool {
  every position in positions { position < stays.size } and every later in 0..positions.size {
    every earlier in 0..later {
      stays[positions[earlier]].holder != stays[positions[later]].holder
    }
  }
}

// The holder's stay that a night is linked to.
pub spec fn Occupancy.stay_of(self, night: Int, holder: Party) -> Stay? {
  opaque

  claim if result is some(stay) { stay.holder == holder and @stays.has(stay) }

  positions = try @stays_of_night.get(night)
  at = try positions.find_where(position => @stays.get(position)?.holder == holder)
  @stays[positions[at]]
}

// Whether every stay is whole, and every holder's nights are linked to the right ones.
pub spec fn Occupancy.describes(self, nights: [Night]) -> Bool {
  @stays_of_night.size == nights.size
    and every stay in @stays { stay.is_whole(nights) }
    and every holder: Party { @links(holder, nights) }
}

// Whether just the holder's nights are in their stays, each in one that contains it. Two rooms on
// one night never share a rank, so a second room can't borrow the first one's long stay.
pub spec fn Occupancy.links(self, holder: Party, nights: [Night]) -> Bool {
  every index, night in nights {
    (@stay_of(index, holder) is not none) == night.is_held_by(holder)
  } and @has_no_wrong_link(holder, nights)
}

spec fn Occupancy.has_no_wrong_link(self, holder: Party, nights: [Night]) -> Bool {
  every index, night in nights {
    if @stay_of(index, holder) is some(stay) {
      stay.first <= night.day() <= stay.last and every other in 0..nights.size {
        if other != index and nights[other].day() == night.day() {
          @stay_of(other, holder)?.rank != stay.rank
        }
      }
    }
  }
}

pub fn find(bookings: [Booking], agreements: [Agreement], nights: [Night]) -> Occupancy {
  proved require every night in nights { night.is_from(bookings) }

  claim result.describes(nights)

  var occupancy = Occupancy { stays: [], stays_of_night: List.filled(nights.size, []) }
  by_holder = calendars.list(bookings, nights, rooms.cheapest_first(nights))
  signed = agreements.group_by(agreement => agreement.signed_by)
  for holder, calendar in by_holder {
    invariant every stay in occupancy.stays { stay.is_whole(nights) }
    invariant every party: Party {
      if by_holder.has(party) and not _rest.has(party) {
        occupancy.links(party, nights)
      } else {
        every index in 0..nights.size { occupancy.stay_of(index, party) is none }
      }
    }

    occupancy.add_holder(holder, calendar, nights, signed.get(holder) else [])
  }

  occupancy
}

// Adds one holder's stays, and links their nights to them.
fn Occupancy.add_holder(
  edit self,
  holder: Party,
  calendar: Calendar,
  nights: [Night],
  own_agreements: [Agreement],
) {
  proved require is_calendar_of(calendar, holder, nights) and @stays_of_night.size == nights.size
  proved require every stay in @stays { stay.is_whole(nights) }
  proved require every index in 0..nights.size { @stay_of(index, holder) is none }

  claim @links(holder, nights) and @differs_only_for(holder, old self)
  claim every stay in @stays { stay.is_whole(nights) }

  var open_stays = List<Size>()  // by rank
  days = days_of(calendar)
  by_rank = rooms.by_rank(days, calendar, nights, own_agreements)
  for at, day in days {
    // The links so far are right, and are those of the holder's nights on the earlier days.
    invariant @has_no_wrong_link(holder, nights) and @differs_only_for(holder, old self)
    invariant every stay in @stays { stay.is_whole(nights) }
    invariant every index, night in nights {
      (@stay_of(index, holder) is not none)
        == (night.is_held_by(holder) and at > 0 and night.day() <= days[at - 1])
    }

    invariant if at > 0 {
      open_stays.size == rooms_held(calendar, days[at - 1])
        and are_open(@stays, open_stays, holder, days[at - 1])
    }

    tonight = calendar[day]
    continuing = min(rooms_held(calendar, day - 1), tonight.size)

    // A stay that goes on was open on the last pass, and since it's whole, it has tonight too.
    prove if continuing > 0 { at > 0 and days[at - 1] == day - 1 }
    open_stays.truncate(continuing)
    spec before = self
    for rank in continuing..tonight.size {
      invariant open_stays.size == rank and are_open(@stays, open_stays, holder, day)
      invariant @has_links_of(before)  // A new stay has no nights yet.

      stay = stay_around(holder, calendar, rank, day)
      prove stay.is_whole(nights)
      open_stays.push(@add_stay(stay))
    }

    ranked = by_rank[day]
    prove are_nights_on(ranked, holder, day, nights)
    for rank, night in ranked {
      invariant every done in 0..rank { @stay_of(ranked[done], holder) == @stays[open_stays[done]] }
      invariant every index in 0..nights.size {
        ranked[..rank].has(index) or @stay_of(index, holder) == before.stay_of(index, holder)
      }

      @link(night, open_stays[rank])
    }

    // Only tonight's nights were linked, and each has the rank of its own place in `ranked`.
    prove every index in 0..nights.size {
      if is_night_on(index, holder, day, nights) {
        @stay_of(index, holder) is some(stay)
          and stay.first <= day <= stay.last
          and ranked.get(stay.rank) == index
      } else {
        @stay_of(index, holder) == before.stay_of(index, holder)
      }
    }
  }
}

// Returns its position.
fn Occupancy.add_stay(edit self, take stay: Stay) -> Size {
  claim @stays == old @stays + [old stay] and result == old @stays.size
  claim @has_links_of(old self)

  @stays.push(stay)
  @stays.size - 1
}

fn Occupancy.link(edit self, night: Size, position: Size) {
  proved require position < @stays.size and @stay_of(night, @stays[position].holder) is none

  claim @stays == old @stays and @stays_of_night.size == old @stays_of_night.size
  claim every index in 0..@stays_of_night.size {
    every holder: Party {
      @stay_of(index, holder)
        == if index == night and holder == @stays[position].holder {
          @stays[position]
        } else {
          (old self).stay_of(index, holder)
        }
    }
  }

  @stays_of_night[night].push(position)
}

fn stay_around(take holder: Party, calendar: Calendar, rank: Size, day: DayNumber) -> Stay {
  require rooms_held(calendar, day) > rank

  claim result.holder == old holder and result.rank == rank and result.first <= day <= result.last

  // A stay never spans a night away, and nothing but a night away ends it.
  claim every night in result.first..=result.last { is_held(calendar, rank, night) }
  claim not is_held(calendar, rank, result.first - 1)
  claim not is_held(calendar, rank, result.last + 1)

  var last = day
  while rooms_held(calendar, last + 1) > rank { last += 1 }
  Stay { holder, rank, first: held_since(calendar, rank, day), last }
}
