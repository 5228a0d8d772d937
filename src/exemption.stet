// Applies one authority's rule to one night. Nothing here can see another authority.
import json { Json }
import time { Date, DayNumber }
import ./authority { Exemption }
import ./stays { Stay }

pub type Status =
  | taxable
  | refundable(since: Date)        // It was charged, and then the stay reached the threshold.
  | exempt                         // The stay had already reached the threshold.
  | exempt_for_now                 // An agreement covers it, and the stay may yet fall short.
  | exempt_as_agreed(since: Date)  // An agreement covered it, and the stay reached the threshold.
  | taxable_again(since: Date)     // An agreement covered it, and the stay fell short.

pub Status is Json

// Whether the tax belonged on the bill for the night itself.
pub fn Status.was_charged(self) -> Bool { self is :taxable | :refundable(_) }

pub fn Status.is_taxed(self) -> Bool { self is :taxable | :taxable_again(_) }

pub fn Status.is_exempt_for_good(self) -> Bool {
  self is :refundable(_) | :exempt | :exempt_as_agreed(_)
}

// The code and the claims share those three tests, so this says what they mean for each status.
claim every status: Status {
  (status.was_charged(), status.is_taxed(), status.is_exempt_for_good()) == match status {
    :taxable => (true, true, false)
    :refundable(_) => (true, false, true)
    :exempt | :exempt_as_agreed(_) => (false, false, true)
    :exempt_for_now => (false, false, false)
    :taxable_again(_) => (false, true, false)
  }
}

// One of the stays that a night is part of, and whether an agreement covers the night.
pub data Standing { stay: Stay, is_agreed: Bool }

pub fn counts(rule: Exemption, stay: Stay) -> Bool {
  claim result == (stay.holder is :person(_) or rule.counts_company_rooms)

  match stay.holder {
    :person(_) => true
    :company(_) => rule.counts_company_rooms
  }
}

// Returns the night on which the stay reached the threshold, or none if it hasn't.
pub fn crossing(rule: Exemption, stay: Stay) -> DayNumber? {
  claim (result is not none) == (stay.last - stay.first + 1 >= rule.after_nights)
  claim if result is some(day) { day - stay.first + 1 == rule.after_nights }

  if stay.nights() < rule.after_nights { return none }
  stay.first + rule.after_nights - 1
}

// Returns what has become of the night of `day`, given its stays up to the night of `as_of`.
pub fn judge(rule: Exemption, standings: [Standing], day: DayNumber, as_of: DayNumber) -> Status {
  spec has_reached = any standing in standings {
    counts(rule, standing.stay)
      and standing.stay.last - standing.stay.first + 1 >= rule.after_nights
  }

  spec is_past_threshold = any standing in standings {
    counts(rule, standing.stay) and day - standing.stay.first + 1 > rule.after_nights
  }

  spec has_agreement = any standing in standings {
    counts(rule, standing.stay) and standing.is_agreed
  }

  spec has_company_agreement = any standing in standings {
    rule.counts_company_rooms and standing.stay.holder is :company(_) and standing.is_agreed
  }

  spec is_inside_stays = every standing in standings {
    standing.stay.first <= day <= standing.stay.last
  }

  claim (result is :exempt) == is_past_threshold
  claim result.was_charged() == not (is_past_threshold or has_agreement)
  claim (result is :refundable(_))
    == (rule.refunds_earlier_nights and has_reached and result.was_charged())

  // The authority never loses its tax on a short stay.
  claim if is_inside_stays and result.is_exempt_for_good() { has_reached }
  claim if result is :exempt_for_now {
    any standing in standings { counts(rule, standing.stay) and standing.stay.last >= as_of }
  }

  // A night is settled on the day that one of its stays reaches the threshold, or ends short.
  claim if result is :refundable(since) | :exempt_as_agreed(since) {
    any standing in standings {
      counts(rule, standing.stay)
        and day <= since.day_number() <= standing.stay.last
        and since.day_number() - standing.stay.first + 1 == rule.after_nights
    }
  }

  claim if result is :taxable_again(since) {
    any standing in standings {
      counts(rule, standing.stay)
        and standing.stay.nights() < rule.after_nights
        and standing.stay.last < as_of
        and since.day_number() == standing.stay.last + 1
    }
  }

  claim if has_reached and rule.refunds_earlier_nights { result.is_exempt_for_good() }

  // A guest who kept to an agreement is never asked for the tax afterwards.
  claim every standing in standings {
    if counts(rule, standing.stay)
        and standing.is_agreed
        and standing.stay.nights() >= rule.after_nights {
      result.is_exempt_for_good()
    }
  }

  // A company's agreement is kept by any of the night's stays, and broken only by all of them.
  claim if is_inside_stays and has_company_agreement {
    result.is_exempt_for_good() == has_reached
      and (result is :taxable_again(_)) == every standing in standings {
        standing.stay.nights() < rule.after_nights and standing.stay.last < as_of
      }
  }

  // No back tax falls due until each stay that could keep the agreement has ended short.
  claim if result is :taxable_again(since) {
    every standing in standings {
      if (counts(rule, standing.stay) and standing.is_agreed) or has_company_agreement {
        standing.stay.nights() < rule.after_nights and standing.stay.last < since.day_number()
      }
    }
  }

  counted = standings.filter(standing => counts(rule, standing.stay))
  if counted.any(standing => day - standing.stay.first >= rule.after_nights) { return :exempt }

  // These are the stays that free this night by reaching the threshold after it. A company's stay
  // can end just because it gives up another room, so the guest's can keep its agreement too.
  company_agreed =
    counted.any(standing => standing.is_agreed and standing.stay.holder is :company(_))
  chances =
    counted.filter(standing => standing.is_agreed or company_agreed or rule.refunds_earlier_nights)
  was_agreed = counted.any(standing => standing.is_agreed)
  if chances.filter_map(standing => crossing(rule, standing.stay)).min() is some(crossed) {
    since = Date.from_day_number(crossed)
    return if was_agreed { :exempt_as_agreed(since) } else { :refundable(since) }
  }

  if not was_agreed { return :taxable }

  last = chances.map(standing => standing.stay.last).max() else panic("an agreed stay is a chance")
  if last >= as_of { :exempt_for_now } else { :taxable_again(Date.from_day_number(last + 1)) }
}
