part of stays

// Whether the calendar has each of the holder's nights once, under its own day, and nothing else.
spec fn is_calendar_of(calendar: Calendar, holder: Party, nights: [Night]) -> Bool {
  every day: Int { rooms_held(calendar, day) == room_count(nights, holder, day) }
    and every day, tonight in calendar { are_nights_on(tonight, holder, day, nights) }
    and every night in nights {
      if night.is_held_by(holder) { calendar.has(night.day()) }
    }
}

spec fn are_nights_on(positions: [Size], holder: Party, day: Int, nights: [Night]) -> Bool {
  positions.all_distinct(index => index) and every index: Size {
    positions.has(index) == is_night_on(index, holder, day, nights)
  }
}

spec fn is_night_on(index: Int, holder: Party, day: Int, nights: [Night]) -> Bool {
  nights.get(index) is some(night) and night.day() == day and night.is_held_by(holder)
}

// Whether `open` has the position of the holder's stay of each rank on this day.
spec fn are_open(stays: [Stay], open: [Size], holder: Party, day: Int) -> Bool {
  every rank, position in open {
    stays.get(position) is some(stay)
      and stay.holder == holder
      and stay.rank == rank
      and stay.first <= day <= stay.last
  }
}

spec fn Occupancy.has_links_of(self, other: Occupancy) -> Bool {
  @stays_of_night.size == other.stays_of_night.size and every index in 0..@stays_of_night.size {
    every party: Party { @stay_of(index, party) == other.stay_of(index, party) }
  }
}

spec fn Occupancy.differs_only_for(self, holder: Party, other: Occupancy) -> Bool {
  @stays_of_night.size == other.stays_of_night.size and every index in 0..@stays_of_night.size {
    every party: Party {
      party == holder or @stay_of(index, party) == other.stay_of(index, party)
    }
  }
}

spec fn listed(by_holder: Map<Party, Calendar>, holder: Party, day: Int) -> [Size] {
  calendar = by_holder.get(holder) else return []
  calendar.get(day) else []
}

spec fn nights_on(order: [Size], holder: Party, day: Int, nights: [Night]) -> [Size] {
  order.filter(index => is_night_on(index, holder, day, nights))
}

// Whether it has each position below `size` once.
spec fn is_ordering(order: [Size], size: Int) -> Bool {
  is_permutation(order.map(index => Int(index)), range_list(0, size))
}

// Going through the nights in another order finds the same ones.
proof fn finds_every_night(order: [Size], holder: Party, nights: [Night]) {
  require is_ordering(order, nights.size)

  claim every day: Int {
    nights_on(order, holder, day, nights).size == room_count(nights, holder, day)
  } by {
    counts_every_night(order, holder, day, nights)
  }

  claim every day: Int {
    are_nights_on(nights_on(order, holder, day, nights), holder, day, nights)
  } by {
    has_each_once(order, nights.size)
  }
}

proof fn has_each_once(order: [Size], size: Int) {
  require is_ordering(order, size)

  claim order.all_distinct(index => index)
  claim every index: Size { order.has(index) == (index < size) }

  permutation_distinct(order.map(index => Int(index)), range_list(0, size), index => index)
}

proof fn counts_every_night(order: [Size], holder: Party, day: Int, nights: [Night]) {
  require is_ordering(order, nights.size)

  claim nights_on(order, holder, day, nights).size == room_count(nights, holder, day)

  spec in_order = range_list(0, nights.size).count(index => is_night_on(index, holder, day, nights))
  prove order.map(index => Int(index)).count(index => is_night_on(index, holder, day, nights))
    == in_order
}

// A night's positions are those of the stays that `stay_of` gives.
pub proof fn links_are_its_stays(occupancy: Occupancy, night: Size) {
  require night < occupancy.stays_of_night.size

  claim every position in occupancy.stays_of_night[night] {
    occupancy.stays.get(position) is some(stay) and occupancy.stay_of(night, stay.holder) == stay
  }

  claim every holder: Party {
    if occupancy.stay_of(night, holder) is some(stay) {
      any position in occupancy.stays_of_night[night] { occupancy.stays.get(position) == stay }
    }
  }
}
