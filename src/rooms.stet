// Decides which of a holder's several rooms is in which of their stays.
//
// Each day's choice depends only on that day and those before, so later nights can't change what
// was filed. Rooms are only compared for being the same, so their numbers have no weight.
import ./book { Agreement }
import ./calendars { Calendar, held_since, is_ordering, rooms_held }
import ./nights { Night }

// Returns the positions of all the nights by date, and on one date in the order in which rooms go
// to stays: cheapest first, and in the book's order at one rent.
pub fn cheapest_first(nights: [Night]) -> List<Size> {
  claim is_ordering(result, nights.size)

  var order = List.filled_by(nights.size, index => Size(index))
  prove order.map(index => Int(index)) == range_list(0, nights.size)
  order.sort_by(index => (nights[index].date, nights[index].rent, nights[index].booking))
  order
}

// Returns the calendar with each day's nights in order of `Stay.rank`, so that the first is in the
// stay of rank 0. `calendar` must list them cheapest first, and `days` must be its days in order.
pub fn by_rank(
  days: [Int],
  calendar: Calendar,
  nights: [Night],
  own_agreements: [Agreement],
) -> Calendar {
  claim every day in days { have_same_nights_on(day, result, calendar) }

  var ranked = Calendar()
  for at, day in days {
    invariant every done in days[..at] { have_same_nights_on(done, ranked, calendar) }

    tonight = calendar[day]
    if tonight.size < rooms_held(ranked, day - 1) {
      choose_what_ends(edit ranked, day, tonight, nights, own_agreements)
    }

    last_night = ranked.get(day - 1) else []
    ranked[day] = follow_on(nights, last_night.first_items(tonight.size), tonight)
  }

  ranked
}

pub spec fn have_same_nights_on(day: Int, one: Calendar, other: Calendar) -> Bool {
  one.get(day) is some(these) and other.get(day) is some(those) and is_permutation(these, those)
}

// Puts one holder's nights on one day in order of rank. `continuing` has the previous night of each
// stay that goes on, which keeps its booking if it can, or else its guest, or else its room. The
// other nights fill the remaining ranks in the order given.
fn follow_on(nights: [Night], continuing: [Size], tonight: [Size]) -> List<Size> {
  require continuing.size <= tonight.size

  claim is_permutation(result, tonight)

  var waiting = copy tonight
  var ranked = take_sequels(nights, continuing, edit waiting)
  ranked.grow_to(tonight.size, none)

  var filled = List<Size>()
  for rank, night in ranked {
    invariant waiting.size == ranked[rank..].count_of(none)
    invariant every index: Size {
      filled.count_of(index) + ranked[rank..].count_of(some(index)) + waiting.count_of(index)
        == tonight.count_of(index)
    }

    filled.push(night else waiting.remove(0))
  }

  filled
}

// With fewer rooms on `day` than the night before, the newest stays end. If some of them began
// together with stays that go on, nothing has told those apart so far. So they trade their nights
// in `ranked`, and the stays that end get the rooms that have least in common with tonight's.
fn choose_what_ends(
  edit ranked: Calendar,
  day: Int,
  tonight: [Size],
  nights: [Night],
  agreements: [Agreement],
) {
  claim every other, _ in old ranked { have_same_nights_on(other, ranked, old ranked) }

  // The oldest stay that ends began on the day `first`, as did all those from rank `older` to it.
  first = held_since(ranked, tonight.size, day - 1)
  older = rooms_held(ranked, first - 1)
  if older == tonight.size { return }

  // An agreement goes by rank, so it may already have freed the first of them.
  if agreements.any(it => it.is_in_effect_during(first, day - 1)) { return }

  // Stays that began later end whatever their rooms are.
  var candidates = rooms_held(ranked, first)
  for earlier in first..day { candidates = min(candidates, rooms_held(ranked, earlier)) }

  ending = weakest_ranks(nights, ranked[day - 1][..candidates], older, tonight)
  for earlier in first..day { move_back(edit ranked[earlier], ending, candidates) }
}

// Returns the ranks in `latest` that tonight has no room for, in order. None is below `older`.
fn weakest_ranks(nights: [Night], latest: [Size], older: Size, tonight: [Size]) -> List<Int> {
  var waiting = copy tonight
  sequels = take_sequels(nights, latest, edit waiting)
  var ranks = List.filled_by(latest.size, rank => Int(rank))
  ranks[older..].sort_by(rank => -weight_of(nights, latest[rank], sequels[rank]))
  ranks[tonight.size..].sorted()
}

// Moves the nights at `ranks` behind the others among the first `count`.
fn move_back(edit held: List<Size>, ranks: [Int], count: Int) {
  claim is_permutation(held, old held)

  for rank in reverse ranks {
    night = held.remove(rank)
    held.insert(count - 1, night)
  }
}

// The ways in which a night can follow on from the night before, from the strongest. `weight` says
// which stay is kept, and there a renewal is as good as a booking that goes on.
table Likeness        | weight: Int {
  same_booking        | 3
  same_guest_and_room | 3
  same_guest          | 2
  same_room           | 1
}

fn Likeness.holds(self, before: Night, night: Night) -> Bool {
  match self {
    :same_booking => night.booking == before.booking
    :same_guest_and_room => night.room == before.room and night.guest == before.guest
    :same_guest => night.guest is not none and night.guest == before.guest
    :same_room => night.room == before.room
  }
}

// How well `sequel` carries on from the night `before`, or 0 if nothing does.
fn weight_of(nights: [Night], before: Size, sequel: Size?) -> Int {
  night = sequel else return 0
  strongest = Likeness.all.first_where(it => it.holds(nights[before], nights[night]))
  strongest?.weight else panic("a sequel has a likeness")
}

// Finds the night that follows on from each of `latest`, if any does, and takes it from `waiting`.
fn take_sequels(nights: [Night], latest: [Size], edit waiting: List<Size>) -> List<Size?> {
  claim result.size == latest.size
  claim waiting.size + result.size - result.count_of(none) == old waiting.size
  claim every index: Size {
    result.count_of(some(index)) + waiting.count_of(index) == (old waiting).count_of(index)
  }

  var sequels = List<Size?>.filled(latest.size, none)
  for likeness in Likeness.all {
    for rank, before in latest {
      if sequels[rank] is not none { continue }
      found = waiting.find_where(index => likeness.holds(nights[before], nights[index]))
      if found is some(position) { sequels[rank] = waiting.remove(position) }
    }
  }

  sequels
}
