// Works out one authority's tax on every night.
import time { DayNumber }
import ./agreements
import ./authority { Authority, Exemption }
import ./bills
import ./book { Booking, Party }
import ./exemption { Standing, Status }
import ./facts { Facts }
import ./money { Usd }
import ./night_tax { NightTax }
import ./nights { Night }
import ./promises { is_billed_right, is_shared_oldest_first, is_within_cap, nights_of }
import ./stays

// The result is in the order of `facts.nights`.
pub fn tax_nights(authority: Authority, facts: Facts) -> List<NightTax> {
  claim promises.are_fair(result, authority, facts)
  claim every index, booking in facts.bookings {
    is_billed_right(nights_of(result, index), booking, authority)
      and is_within_cap(nights_of(result, index), booking, authority)
      and is_shared_oldest_first(nights_of(result, index), booking, authority)
  }

  statuses = judge_nights(authority, facts)
  var taxed = List<NightTax>()
  for index, booking in facts.bookings {
    invariant taxed.size <= facts.nights.size
    invariant every at, night in facts.nights { (at < taxed.size) == (night.booking < index) }

    // Later bookings add nothing to the nights of one that's done.
    invariant every done in 0..index {
      is_billed_right(nights_of(taxed, done), facts.bookings[done], authority)
        and is_within_cap(nights_of(taxed, done), facts.bookings[done], authority)
        and is_shared_oldest_first(nights_of(taxed, done), facts.bookings[done], authority)
    }

    end = facts.end_of(index)
    own = tax_booking(authority, booking, facts.nights[taxed.size..end], statuses[taxed.size..end])
    proof next_booking_keeps_apart(taxed, own, index)
    taxed.append(own)
  }

  taxed
}

proof fn next_booking_keeps_apart(taxed: [NightTax], own: [NightTax], index: Int) {
  require every it in taxed { it.night.booking < index }
  require every it in own { it.night.booking == index }

  claim nights_of(taxed + own, index) == own
  claim every done in 0..index { nights_of(taxed + own, done) == nights_of(taxed, done) }
}

fn judge_nights(authority: Authority, facts: Facts) -> List<Status> {
  claim result.size == facts.nights.size
  claim every index, status in result { promises.is_fair(status, authority, facts, index) }

  rule = authority.exemption else return List.filled(facts.nights.size, Status.taxable)
  covered_from = agreements.covered_from(rule, facts.agreements, facts.occupancy.stays)
  List.filled_by(facts.nights.size, index => judge_night(rule, facts, covered_from, index))
}

fn judge_night(rule: Exemption, facts: Facts, covered_from: [DayNumber?], index: Size) -> Status {
  proved require agreements.are_backed(covered_from, rule, facts.agreements, facts.occupancy.stays)

  claim promises.is_allowed(result, rule, facts, index)
  claim promises.is_granted(result, rule, facts, index)
  claim promises.waits_for_the_guest(result, rule, facts, index)
  claim promises.survives_moves(result, rule, facts, index) by {
    promises.granted_survives_moves(result, rule, facts, index)
  }

  day = facts.nights[index].date.day_number()
  standings = facts.occupancy.stays_of_night[index].map(position => Standing {
    stay: facts.occupancy.stays[position],
    is_agreed: covered_from[position] is some(since) and since <= day,
  })

  proof stays.links_are_its_stays(facts.occupancy, index)
  prove every standing in standings {
    facts.occupancy.stay_of(index, standing.stay.holder) == standing.stay
  }

  prove every holder: Party {
    if facts.occupancy.stay_of(index, holder) is some(stay) {
      any standing in standings { standing.stay == stay }
    }
  }

  prove every standing in standings {
    if exemption.counts(rule, standing.stay) and standing.is_agreed {
      promises.has_agreement(rule, facts, index)
    }
  }

  exemption.judge(rule, standings, day, facts.as_of.day_number())
}

fn tax_booking(
  authority: Authority,
  booking: Booking,
  nights: [Night],
  statuses: [Status],
) -> List<NightTax> {
  require statuses.size == nights.size

  claim result.size == nights.size
  claim every at, it in result { it.night == nights[at] and it.status == statuses[at] }
  claim is_billed_right(result, booking, authority)
  claim is_within_cap(result, booking, authority)
  claim is_shared_oldest_first(result, booking, authority) by {
    prove result.map(it => it.full_tax) == bills.full_taxes(authority, booking.rent, nights)
  }

  // A booking's refunds never exceed what the owners entered as collected on it.
  claim if booking.tax_collected is some(entered) {
    result.sum(taxed => taxed.refund) <= (entered.get(authority.name) else 0)
  }

  // If they entered nothing, only the tax that was charged can be refunded.
  claim if booking.tax_collected is none {
    every taxed in result {
      taxed.refund == if taxed.status is :refundable(_) { taxed.full_tax } else { 0 }
    }
  }

  full_taxes = bills.full_taxes(authority, booking.rent, nights)
  collected: List<Usd> = match booking.tax_collected {
    some(entered) => {
      is_over = nights.last()?.date == booking.last_night()
      night_tax.spread(entered.get(authority.name) else 0, full_taxes, is_over)
    }
    none =>
      List.filled_by(nights.size, at => if statuses[at].was_charged() { full_taxes[at] } else { 0 })
  }

  List.filled_by(
    nights.size,
    at => NightTax(nights[at], statuses[at], full_taxes[at], collected[at]),
  )
}
