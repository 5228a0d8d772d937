// Works out one authority's tax on every night.
import time { Date }
import ./agreements
import ./authority { Authority }
import ./book { Agreement, Booking }
import ./exemption { Standing, Status }
import ./money { Usd }
import ./night_tax { NightTax }
import ./nights { Night }
import ./stays { Occupancy }

// What happened at the motel up to the night of `as_of`. It's the same for every authority.
pub data Facts {
  as_of: Date,
  bookings: List<Booking>,
  agreements: List<Agreement>,
  nights: List<Night>,  // each booking's in turn
  occupancy: Occupancy,
}

// The result is in the order of `facts.nights`.
pub fn tax_nights(authority: Authority, facts: Facts) -> List<NightTax> {
  statuses = judge_nights(authority, facts)
  var taxed = List<NightTax>()
  for own_nights in facts.nights.chunks_by(night => night.booking) {
    own_statuses = statuses[taxed.size..taxed.size + own_nights.size]
    booking = facts.bookings[own_nights[0].booking]
    taxed.append(tax_booking(authority, booking, own_nights, own_statuses))
  }

  taxed
}

fn judge_nights(authority: Authority, facts: Facts) -> List<Status> {
  rule = authority.exemption else return List.filled(facts.nights.size, Status.taxable)
  stays = facts.occupancy.stays
  covered_from = agreements.covered_from(rule, facts.agreements, stays)
  List.filled_by(facts.nights.size, index => {
    day = facts.nights[index].date.day_number()
    standings = facts.occupancy.stays_of_night[index].map(position => Standing {
      stay: stays[position],
      is_agreed: covered_from[position] is some(since) and since <= day,
    })

    exemption.judge(rule, standings, day, facts.as_of.day_number())
  })
}

fn tax_booking(
  authority: Authority,
  booking: Booking,
  nights: [Night],
  statuses: [Status],
) -> List<NightTax> {
  require statuses.size == nights.size

  // A booking's refunds never exceed what the owners entered as collected on it.
  claim if booking.tax_collected is some(entered) {
    result.sum(taxed => taxed.refund) <= (entered.get(authority.name) else 0)
  }

  // If they entered nothing, only the tax that was charged can be refunded.
  claim if booking.tax_collected is none {
    every taxed in result {
      taxed.refund == if taxed.status is :refundable(_) { taxed.full_tax } else { 0 }
    }
  }

  full_taxes = nights.map(night => authority.tax_on(night.date, night.rent))
  collected: List<Usd> = match booking.tax_collected {
    some(entered) => {
      is_over = nights.last()?.date == booking.last_night()
      night_tax.spread(entered.get(authority.name) else 0, full_taxes, is_over)
    }
    none =>
      List.filled_by(nights.size, at => if statuses[at].was_charged() { full_taxes[at] } else { 0 })
  }

  List.filled_by(
    nights.size,
    at => NightTax(nights[at], statuses[at], full_taxes[at], collected[at]),
  )
}
