// The terms in which `assess` says what it promises. Only claims use them.
import time { Date }
import ./agreements { may_cover }
import ./authority { Authority, Exemption }
import ./bills
import ./book { Booking, Party }
import ./exemption { Status }
import ./facts { Facts }
import ./money { Usd }
import ./night_tax { NightTax, share_of }
import ./nights { room_count }
import ./stays { Stay }

// Whether `taxed` has the motel's nights, each with a fair status.
pub spec fn are_fair(taxed: [NightTax], authority: Authority, facts: Facts) -> Bool {
  taxed.size == facts.nights.size and every index, it in taxed {
    it.night == facts.nights[index] and is_fair(it.status, authority, facts, index)
  }
}

pub spec fn nights_of(taxed: [NightTax], booking: Int) -> [NightTax] {
  taxed.filter(it => it.night.booking == booking)
}

// Whether a booking's full taxes are at the rates of their dates, and rounded once for each bill.
pub spec fn is_billed_right(own: [NightTax], booking: Booking, authority: Authority) -> Bool {
  opaque
  bills.are_full_taxes(own.map(it => it.full_tax), authority, booking.rent, own.map(it => it.night))
}

spec fn charged(taxed: NightTax) -> Usd {
  if taxed.status.was_charged() { taxed.full_tax } else { 0 }
}

// Whether the refunds on a booking's nights are within what the owners entered as collected on it,
// or else what was charged.
pub spec fn is_within_cap(own: [NightTax], booking: Booking, authority: Authority) -> Bool {
  opaque
  own.sum(taxed => taxed.refund) <= match booking.tax_collected {
    some(entered) => entered.get(authority.name) else 0
    none => own.sum(charged)
  }
}

// Whether each of a booking's nights has just its own part of what was collected.
pub spec fn is_shared_oldest_first(
  own: [NightTax],
  booking: Booking,
  authority: Authority,
) -> Bool {
  opaque
  entered = booking.tax_collected
    else return every taxed in own { taxed.collected == charged(taxed) }
  is_over = own.last() is some(last)
    and booking.check_out is some(check_out)
    and last.night.day() + 1 == check_out.day_number()
  every index, taxed in own {
    taxed.collected
      == share_of(entered.get(authority.name) else 0, own.map(it => it.full_tax), is_over, index)
  }
}

// Whether the night at `index` gets no more relief than the authority allows, and no less.
pub spec fn is_fair(status: Status, authority: Authority, facts: Facts, index: Int) -> Bool {
  rule = authority.exemption else return status is :taxable
  is_allowed(status, rule, facts, index)
    and is_granted(status, rule, facts, index)
    and survives_moves(status, rule, facts, index)
    and waits_for_the_guest(status, rule, facts, index)
}

// The holder's stay that the night is part of, if the rule counts such a holder.
pub spec fn counted_stay(rule: Exemption, facts: Facts, index: Int, holder: Party) -> Stay? {
  if holder is :company(_) and not rule.counts_company_rooms { return none }
  facts.occupancy.stay_of(index, holder)
}

// The authority's side: each kind of relief has its grounds.
pub spec fn is_allowed(status: Status, rule: Exemption, facts: Facts, index: Int) -> Bool {
  night = facts.nights.get(index) else return false
  match status {
    :taxable => true
    :exempt => any holder: Party {
      counted_stay(rule, facts, index, holder) is some(stay)
        and night.day() - stay.first >= rule.after_nights
    }
    :refundable(since) => rule.refunds_earlier_nights and crosses_on(since, rule, facts, index)
    :exempt_as_agreed(since) =>
      has_agreement(rule, facts, index) and crosses_on(since, rule, facts, index)
    :exempt_for_now => has_agreement(rule, facts, index) and any holder: Party {
      counted_stay(rule, facts, index, holder) is some(stay)
        and stay.last >= facts.as_of.day_number()
    }
    :taxable_again(since) => has_agreement(rule, facts, index) and any holder: Party {
      counted_stay(rule, facts, index, holder) is some(stay)
        and stay.nights() < rule.after_nights
        and since.day_number() == stay.last + 1
        and stay.last < facts.as_of.day_number()
    }
  }
}

// Whether one of the night's stays reached the threshold on `date`, which is that night or later.
spec fn crosses_on(date: Date, rule: Exemption, facts: Facts, index: Int) -> Bool {
  night = facts.nights.get(index) else return false
  any holder: Party {
    counted_stay(rule, facts, index, holder) is some(stay)
      and night.day() <= date.day_number() <= stay.last
      and date.day_number() - stay.first + 1 == rule.after_nights
  }
}

pub spec fn has_agreement(rule: Exemption, facts: Facts, index: Int) -> Bool {
  night = facts.nights.get(index) else return false
  any agreement in facts.agreements {
    counted_stay(rule, facts, index, agreement.signed_by) is some(stay)
      and may_cover(rule, agreement, stay, night.day())
  }
}

// The payer's side: a stay that reaches the threshold gets its relief.
pub spec fn is_granted(status: Status, rule: Exemption, facts: Facts, index: Int) -> Bool {
  night = facts.nights.get(index) else return false
  every holder: Party {
    if counted_stay(rule, facts, index, holder) is some(stay) {
      gives_relief(status, rule, stay.first, night.day(), stay.last)
    }
  }
}

// The same, with no mention of stays, room names or bookings: any nights in a row count, if the
// holder has as many rooms on each of them as on this one.
pub spec fn survives_moves(status: Status, rule: Exemption, facts: Facts, index: Int) -> Bool {
  night = facts.nights.get(index) else return false
  every holder: Party {
    if night.is_held_by(holder) and (holder is :person(_) or rule.counts_company_rooms) {
      rooms = room_count(facts.nights, holder, night.day())
      every span: (Int, Int) {
        (first, last) = span
        is_unbroken = every day in first..=last { room_count(facts.nights, holder, day) >= rooms }
        if first <= night.day() <= last and is_unbroken {
          gives_relief(status, rule, first, night.day(), last)
        }
      }
    }
  }
}

// A night is never taxable again while its guest's own stay goes on, or if that was long enough.
pub spec fn waits_for_the_guest(status: Status, rule: Exemption, facts: Facts, index: Int) -> Bool {
  :taxable_again(since) = status else return true
  every holder: Party {
    if holder is :person(_) and facts.occupancy.stay_of(index, holder) is some(stay) {
      stay.nights() < rule.after_nights and stay.last < since.day_number()
    }
  }
}

// Whether the night of `day` has all that's due to a stay from `first` to `last`.
spec fn gives_relief(status: Status, rule: Exemption, first: Int, day: Int, last: Int) -> Bool {
  if day - first >= rule.after_nights { return status is :exempt }
  if last - first + 1 >= rule.after_nights and rule.refunds_earlier_nights {
    return status.is_exempt_for_good()
  }

  true
}

// Stays are whole, so those nights in a row are all inside the night's own stay.
pub proof fn granted_survives_moves(status: Status, rule: Exemption, facts: Facts, index: Size) {
  require is_granted(status, rule, facts, index)

  claim survives_moves(status, rule, facts, index)

  prove every holder: Party {
    if facts.nights[index].is_held_by(holder) {
      facts.occupancy.stay_of(index, holder) is some(stay)
        and stay.is_whole(facts.nights)
        and stay.first <= facts.nights[index].day() <= stay.last
    }
  }
}
