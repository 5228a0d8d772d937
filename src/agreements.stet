// Decides which stays a written agreement covers, and from when.
import time { DayNumber }
import ./authority { Exemption }
import ./book { Agreement }
import ./stays { Stay }

// Whether the rule lets this agreement cover the stay's night of `day`.
pub spec fn may_cover(rule: Exemption, agreement: Agreement, stay: Stay, day: Int) -> Bool {
  check_in = agreement.check_in.day_number()
  check_out = agreement.check_out.day_number()
  rule.honors_agreements
    and agreement.signed_by == stay.holder
    and agreement.signed_on.day_number() <= day
    and agreement.signed_on.day_number() < check_out
    and check_in <= day
    and check_out - check_in >= rule.after_nights
    and check_out - stay.first >= rule.after_nights
}

// Whether each stay that's covered has an agreement to show for it.
pub spec fn are_backed(
  covered: [DayNumber?],
  rule: Exemption,
  agreements: [Agreement],
  stays: [Stay],
) -> Bool {
  covered.size == stays.size and every index, stay in stays {
    if covered[index] is some(day) {
      any agreement in agreements { may_cover(rule, agreement, stay, day) }
    }
  }
}

// Whether no stay's cover begins on a night that's exempt anyway.
spec fn begin_by_threshold(covered: [DayNumber?], rule: Exemption, stays: [Stay]) -> Bool {
  covered.size == stays.size and every index, stay in stays {
    if covered[index] is some(day) { day - stay.first < rule.after_nights }
  }
}

// Returns the first night of each stay that an agreement covers. The cover lasts to the stay's end.
pub fn covered_from(rule: Exemption, agreements: [Agreement], stays: [Stay]) -> List<DayNumber?> {
  claim are_backed(result, rule, agreements, stays)
  claim begin_by_threshold(result, rule, stays)

  var covered = List<DayNumber?>.filled(stays.size, none)
  if not rule.honors_agreements { return covered }

  by_holder =
    List.filled_by(stays.size, index => Size(index)).group_by(index => stays[index].holder)

  // A stay uses one agreement at a time, and can take another from this day on.
  var free_from: List<DayNumber> = stays.map(stay => stay.first)

  // Of those that begin together, the shortest goes first, so that the longer is left for a room
  // that starts later.
  for agreement in agreements.sorted_by(it => (it.takes_effect(), it.check_out)) {
    own_stays = by_holder.get(agreement.signed_by) else continue  // They haven't arrived yet.
    prove every index in own_stays {
      index < stays.size and stays[index].holder == agreement.signed_by
    }

    var offers = own_stays.filter_map(index => {
      day = try first_covered(rule, agreement, stays[index], free_from[index])
      is_tax_free = covered[index] is not none

      // Once a stay is past its threshold, it can only renew an agreement that it has.
      is_renewal = is_tax_free and agreement.takes_effect() <= free_from[index]
      if day - stays[index].first >= rule.after_nights and not is_renewal { return none }

      has_waited = day > max(agreement.takes_effect(), stays[index].first)
      Offer { day, is_tax_free, has_waited, index }
    })

    // With more rooms than it's for, an agreement goes to the longest held of those that need it.
    offers.sort_by(offer => (offer.day, offer.is_tax_free, stays[offer.index].rank))
    prove every offer in offers {
      offer.index < stays.size and may_cover(rule, agreement, stays[offer.index], offer.day)
    }

    // For each of the agreement's rooms that has been taken, the stay that had it last.
    var taken = List<Size>()
    for offer in offers {
      invariant are_backed(covered, rule, agreements, stays)
      invariant begin_by_threshold(covered, rule, stays)
      invariant every it in offers {
        covered[it.index] is not none or it.day - stays[it.index].first < rule.after_nights
      }

      // A room that was given up is kept for a guest who comes back, and not for one who waited.
      vacated = taken.find_where(index => stays[index].last < offer.day)
      if vacated is some(room) and not offer.has_waited {
        taken[room] = offer.index
      } else if taken.size < agreement.rooms {
        taken.push(offer.index)
      } else {
        continue
      }

      free_from[offer.index] = agreement.check_out.day_number()
      covered[offer.index] = min(covered[offer.index] else offer.day, offer.day)
    }
  }

  covered
}

// The stay at `index` could be covered from `day`. It `has_waited` if that's when its earlier
// agreement runs out, after this one took effect.
type Offer { day: DayNumber, is_tax_free: Bool, has_waited: Bool, index: Size }

fn first_covered(
  rule: Exemption,
  agreement: Agreement,
  stay: Stay,
  free_from: DayNumber,
) -> DayNumber? {
  // An agreement is never backdated, and a guest who keeps to it reaches the threshold.
  claim if result is some(day) { agreement.signed_on.day_number() <= day }
  claim if result is not none {
    agreement.check_out.day_number() - stay.first >= rule.after_nights
  }

  end = agreement.check_out.day_number()
  promised_nights = end - max(agreement.check_in.day_number(), stay.first)
  day = max(agreement.takes_effect(), free_from)
  if promised_nights >= rule.after_nights and day < end and day <= stay.last { day } else { none }
}
