// Applies one authority's rule to one night. Nothing here can see another authority.
import json { Json }
import time { Date, DayNumber }
import ./authority { Exemption }
import ./stays { Stay }

// A night may be part of both its guest's stay and a company's, and either can decide its status.
pub type Status =
  | taxable
  | refundable(since: Date)        // It was charged, and then one of them reached the threshold.
  | exempt                         // One of them had already reached the threshold.
  | exempt_for_now                 // An agreement covers it, and a stay that could free it goes on.
  | exempt_as_agreed(since: Date)  // An agreement covered it, and such a stay was long enough.
  | taxable_again(since: Date)     // An agreement covered it, and every such stay fell short.

pub Status is Json

// Whether the tax belonged on the bill for the night itself.
pub fn Status.was_charged(self) -> Bool { self is :taxable | :refundable(_) }

pub fn Status.is_taxed(self) -> Bool { self is :taxable | :taxable_again(_) }

pub fn Status.is_exempt_for_good(self) -> Bool {
  self is :refundable(_) | :exempt | :exempt_as_agreed(_)
}

// The code and the claims share those three tests, so this says what they mean for each status.
claim every status: Status {
  (status.was_charged(), status.is_taxed(), status.is_exempt_for_good()) == match status {
    :taxable => (true, true, false)
    :refundable(_) => (true, false, true)
    :exempt | :exempt_as_agreed(_) => (false, false, true)
    :exempt_for_now => (false, false, false)
    :taxable_again(_) => (false, true, false)
  }
}

// One of the stays that a night is part of, and whether an agreement covers the night.
pub data Standing { stay: Stay, is_agreed: Bool }

// Returns what has become of the night of `day`, given its stays up to the night of `as_of`.
pub fn judge(rule: Exemption, standings: [Standing], day: DayNumber, as_of: DayNumber) -> Status {
  claim is_charged_as_due(result, rule, standings, day)
  claim is_freed_by_long_stays(result, rule, standings, day)
  claim is_settled_on_time(result, rule, standings, day, as_of)
  claim respects_agreements(result, rule, standings)

  counted = standings.filter(standing => counts(rule, standing.stay))
  if counted.any(standing => day - standing.stay.first >= rule.after_nights) { return :exempt }

  cover = cover_of(counted)
  deciding = counted.filter(standing => can_free(rule, standing, cover))
  if deciding.filter_map(standing => crossing(rule, standing.stay)).min() is some(crossed) {
    since = Date.from_day_number(crossed)
    return if cover is :uncovered { :refundable(since) } else { :exempt_as_agreed(since) }
  }

  if cover is :uncovered { return :taxable }

  last = deciding.map(standing => standing.stay.last).max() else panic("an agreed stay decides")
  if last >= as_of { :exempt_for_now } else { :taxable_again(Date.from_day_number(last + 1)) }
}

// Whose agreement covers a night. It's `by_company` if both the guest's and a company's do.
type Cover = uncovered | by_guest | by_company

fn cover_of(counted: [Standing]) -> Cover {
  if counted.any(it => it.is_agreed and it.stay.holder is :company(_)) { return :by_company }
  if counted.any(it => it.is_agreed) { :by_guest } else { :uncovered }
}

// Whether the stay frees the night by reaching the threshold after it. A company's stay can end
// just because it gives up another room, so the guest's can keep the company's agreement too.
fn can_free(rule: Exemption, standing: Standing, cover: Cover) -> Bool {
  rule.refunds_earlier_nights or standing.is_agreed or cover is :by_company
}

pub fn counts(rule: Exemption, stay: Stay) -> Bool {
  claim result == (stay.holder is :person(_) or rule.counts_company_rooms)

  match stay.holder {
    :person(_) => true
    :company(_) => rule.counts_company_rooms
  }
}

// Returns the night on which the stay reached the threshold, or none if it hasn't.
pub fn crossing(rule: Exemption, stay: Stay) -> DayNumber? {
  claim (result is not none) == (stay.last - stay.first + 1 >= rule.after_nights)
  claim if result is some(day) { day - stay.first + 1 == rule.after_nights }

  if stay.nights() < rule.after_nights { return none }
  stay.first + rule.after_nights - 1
}

// The rest of this file has the terms of `judge`'s claims.

// A night is exempt after a threshold. Any other is charged unless an agreement covers it.
spec fn is_charged_as_due(
  status: Status,
  rule: Exemption,
  standings: [Standing],
  day: Int,
) -> Bool {
  is_past_threshold = any standing in standings {
    counts(rule, standing.stay) and day - standing.stay.first + 1 > rule.after_nights
  }

  has_agreement = any standing in standings { counts(rule, standing.stay) and standing.is_agreed }
  (status is :exempt) == is_past_threshold
    and status.was_charged() == not (is_past_threshold or has_agreement)
}

// A long stay frees its earlier nights just where the rule refunds them, and the authority never
// loses its tax on a short one.
spec fn is_freed_by_long_stays(
  status: Status,
  rule: Exemption,
  standings: [Standing],
  day: Int,
) -> Bool {
  has_reached = any standing in standings {
    counts(rule, standing.stay)
      and standing.stay.last - standing.stay.first + 1 >= rule.after_nights
  }

  is_inside_stays = every standing in standings { standing.stay.first <= day <= standing.stay.last }
  earns_refund = has_reached and rule.refunds_earlier_nights
  (status is :refundable(_)) == (earns_refund and status.was_charged())
    and (if earns_refund { status.is_exempt_for_good() })
    and (if is_inside_stays and status.is_exempt_for_good() { has_reached })
}

// A night is settled on the day that one of its stays reaches the threshold or ends short, and it
// waits only while one goes on.
spec fn is_settled_on_time(
  status: Status,
  rule: Exemption,
  standings: [Standing],
  day: Int,
  as_of: Int,
) -> Bool {
  match status {
    :taxable | :exempt => true
    :exempt_for_now => any standing in standings {
      counts(rule, standing.stay) and standing.stay.last >= as_of
    }
    :refundable(since) | :exempt_as_agreed(since) => any standing in standings {
      counts(rule, standing.stay)
        and day <= since.day_number() <= standing.stay.last
        and since.day_number() - standing.stay.first + 1 == rule.after_nights
    }
    :taxable_again(since) => any standing in standings {
      counts(rule, standing.stay)
        and standing.stay.nights() < rule.after_nights
        and standing.stay.last < as_of
        and since.day_number() == standing.stay.last + 1
    }
  }
}

// An agreement is kept if its signer's stay is long enough, and a company's if either stay is. No
// back tax falls due until each stay that could keep it has ended short.
spec fn respects_agreements(status: Status, rule: Exemption, standings: [Standing]) -> Bool {
  has_company_agreement = any standing in standings {
    rule.counts_company_rooms and standing.stay.holder is :company(_) and standing.is_agreed
  }

  every standing in standings {
    if (counts(rule, standing.stay) and standing.is_agreed) or has_company_agreement {
      if standing.stay.nights() >= rule.after_nights {
        status.is_exempt_for_good()
      } else if status is :taxable_again(since) {
        standing.stay.last < since.day_number()
      }
    }
  }
}
