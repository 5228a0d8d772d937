// Decides which of a holder's several rooms is in which of their stays.
//
// It takes one day at a time and never looks ahead, so later nights can't change what was filed.
// Rooms are only compared for being the same, so their numbers have no weight.
import ./book { Agreement }
import ./calendars { Calendar, is_ordering }
import ./nights { Night }

// Returns the positions of all the nights by date, and on one date in the order in which rooms go
// to stays: cheapest first, and in the book's order at one rent.
pub fn cheapest_first(nights: [Night]) -> List<Size> {
  claim is_ordering(result, nights.size)

  var order = List.filled_by(nights.size, index => Size(index))
  prove order.map(index => Int(index)) == range_list(0, nights.size)
  order.sort_by(index => (nights[index].date, nights[index].rent, nights[index].booking))
  order
}

// One stay's nights from the day `first` on, as positions in the list of all nights.
type Run { first: Int, nights: List<Size> }

fn Run.last(self) -> Int { @first + @nights.size - 1 }

// Gives each of a holder's nights a number, by which one day's nights sort in order of rank.
// `calendar` has their nights on each of `days`, in the order in which rooms go to stays.
pub fn precedence(
  days: [Int],
  calendar: Calendar,
  nights: [Night],
  own_agreements: [Agreement],
) -> Map<Size, Size> {
  // `open` has the positions of the runs that go on, in the order in which they began.
  var runs = List<Run>(), open = List<Size>()
  for day in days {
    tonight = calendar[day]
    open.retain(run => runs[run].last() == day - 1)
    if open.size > tonight.size {
      open = survivors(runs, open, tonight, nights, own_agreements)
    }

    for rank, night in rank_nights(nights, latest_nights(runs, open), tonight) {
      if rank == open.size {
        open.push(runs.size)
        runs.push(Run { first: day, nights: [] })
      }

      runs[open[rank]].nights.push(night)
    }
  }

  // Of stays that began together, the one that lasts longer has the lower rank.
  runs.sort_by(run => (run.first, -run.last()))
  var numbers = Map<Size, Size>()
  for number, run in runs {
    for night in run.nights { numbers[night] = number }
  }

  numbers
}

fn latest_nights(runs: [Run], open: [Size]) -> List<Size> {
  open.map(run => runs[run].nights.last() else panic("a run begins with a night"))
}

// Returns one of the `open` runs for each of tonight's rooms, when there are too few for them all.
fn survivors(
  runs: [Run],
  open: [Size],
  tonight: [Size],
  nights: [Night],
  agreements: [Agreement],
) -> List<Size> {
  // The newest stays end, so the only choice is among those that began with the last to be kept.
  newest = runs[open[tonight.size - 1]]
  older = open.count(run => runs[run].first < newest.first)
  candidates = open.filter(run => runs[run].first <= newest.first)
  if candidates.size == tonight.size { return candidates }

  // An agreement goes by rank, so it may already have freed the first of them.
  if agreements.any(it => it.is_in_effect_during(newest.first, newest.last())) {
    return open[..tonight.size]
  }

  latest = latest_nights(runs, candidates)
  var waiting = copy tonight
  sequels = take_sequels(nights, latest, edit waiting)
  var ranks = List.filled_by(candidates.size, rank => rank)
  ranks[older..].sort_by(rank => -weight_of(nights, latest[rank], sequels[rank]))
  ranks[..tonight.size].sorted().map(rank => candidates[rank])
}

// The ways in which a night can follow on from the night before, from the strongest. `weight` says
// which stay is kept, and there a renewal is as good as a booking that goes on.
table Likeness        | weight: Int {
  same_booking        | 3
  same_guest_and_room | 3
  same_guest          | 2
  same_room           | 1
}

fn Likeness.holds(self, before: Night, night: Night) -> Bool {
  match self {
    :same_booking => night.booking == before.booking
    :same_guest_and_room => night.room == before.room and night.guest == before.guest
    :same_guest => night.guest is not none and night.guest == before.guest
    :same_room => night.room == before.room
  }
}

// How well `sequel` carries on from the night `before`, or 0 if nothing does.
fn weight_of(nights: [Night], before: Size, sequel: Size?) -> Int {
  night = sequel else return 0
  strongest = Likeness.all.first_where(it => it.holds(nights[before], nights[night]))
  strongest?.weight else panic("a sequel has a likeness")
}

// Finds the night that follows on from each of `latest`, if any does, and takes it from `waiting`.
fn take_sequels(nights: [Night], latest: [Size], edit waiting: List<Size>) -> List<Size?> {
  claim result.size == latest.size
  claim waiting.size + result.size - result.count_of(none) == old waiting.size
  claim every index: Size {
    result.count_of(some(index)) + waiting.count_of(index) == (old waiting).count_of(index)
  }

  var sequels = List<Size?>.filled(latest.size, none)
  for likeness in Likeness.all {
    for rank, before in latest {
      if sequels[rank] is not none { continue }
      found = waiting.find_where(index => likeness.holds(nights[before], nights[index]))
      if found is some(position) { sequels[rank] = waiting.remove(position) }
    }
  }

  sequels
}

// Puts one holder's nights on one day in order of rank. `continuing` has the previous night of each
// stay that goes on, which keeps its booking if it can, or else its guest, or else its room. The
// other nights fill the remaining ranks in the order given.
fn rank_nights(nights: [Night], continuing: [Size], tonight: [Size]) -> List<Size> {
  require continuing.size <= tonight.size

  claim is_permutation(result, tonight)

  var waiting = copy tonight
  var ranked = take_sequels(nights, continuing, edit waiting)
  ranked.grow_to(tonight.size, none)

  var filled = List<Size>()
  for rank, night in ranked {
    invariant waiting.size == ranked[rank..].count_of(none)
    invariant every index: Size {
      filled.count_of(index) + ranked[rank..].count_of(some(index)) + waiting.count_of(index)
        == tonight.count_of(index)
    }

    filled.push(night else waiting.remove(0))
  }

  filled
}
