part of calendars

spec fn listed(by_holder: Map<Party, Calendar>, holder: Party, day: Int) -> [Size] {
  calendar = by_holder.get(holder) else return []
  calendar.get(day) else []
}

spec fn nights_on(order: [Size], holder: Party, day: Int, nights: [Night]) -> [Size] {
  order.filter(index => is_night_on(index, holder, day, nights))
}

// Going through the nights in another order finds the same ones.
proof fn finds_every_night(order: [Size], holder: Party, nights: [Night]) {
  require is_ordering(order, nights.size)

  claim every day: Int {
    nights_on(order, holder, day, nights).size == room_count(nights, holder, day)
  } by {
    counts_every_night(order, holder, day, nights)
  }

  claim every day: Int {
    are_nights_on(nights_on(order, holder, day, nights), holder, day, nights)
  } by {
    has_each_once(order, nights.size)
  }
}

proof fn has_each_once(order: [Size], size: Int) {
  require is_ordering(order, size)

  claim order.all_distinct(index => index)
  claim every index: Size { order.has(index) == (index < size) }

  permutation_distinct(order.map(index => Int(index)), range_list(0, size), index => index)
}

proof fn counts_every_night(order: [Size], holder: Party, day: Int, nights: [Night]) {
  require is_ordering(order, nights.size)

  claim nights_on(order, holder, day, nights).size == room_count(nights, holder, day)

  spec in_order = range_list(0, nights.size).count(index => is_night_on(index, holder, day, nights))
  prove order.map(index => Int(index)).count(index => is_night_on(index, holder, day, nights))
    == in_order
}
