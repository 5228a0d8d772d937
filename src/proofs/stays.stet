part of stays

// Whether `open` has the position of the holder's stay of each rank on this day.
spec fn are_open(stays: [Stay], open: [Size], holder: Party, day: Int) -> Bool {
  every rank, position in open {
    stays.get(position) is some(stay)
      and stay.holder == holder
      and stay.rank == rank
      and stay.first <= day <= stay.last
  }
}

spec fn Occupancy.has_links_of(self, other: Occupancy) -> Bool {
  @stays_of_night.size == other.stays_of_night.size and every index in 0..@stays_of_night.size {
    every party: Party { @stay_of(index, party) == other.stay_of(index, party) }
  }
}

spec fn Occupancy.differs_only_for(self, holder: Party, other: Occupancy) -> Bool {
  @stays_of_night.size == other.stays_of_night.size and every index in 0..@stays_of_night.size {
    every party: Party {
      party == holder or @stay_of(index, party) == other.stay_of(index, party)
    }
  }
}

// A night's positions are those of the stays that `stay_of` gives.
pub proof fn links_are_its_stays(occupancy: Occupancy, night: Size) {
  require night < occupancy.stays_of_night.size

  claim every position in occupancy.stays_of_night[night] {
    occupancy.stays.get(position) is some(stay) and occupancy.stay_of(night, stay.holder) == stay
  }

  claim every holder: Party {
    if occupancy.stay_of(night, holder) is some(stay) {
      any position in occupancy.stays_of_night[night] { occupancy.stays.get(position) == stay }
    }
  }
}
