// Says when each stay crossed one authority's threshold, or how far it has to go.
import json { Json }
import time { Date }
import ./authority { Exemption }
import ./book { Party }
import ./exemption
import ./stays { Stay }

pub data Progress {
  holder: Party,
  first_night: Date,
  last_night: Date,
  nights: Int,
  outcome: Outcome,
}

pub type Outcome = crossed(on: Date) | nights_to_go(Int) | fell_short

pub Progress is Json

spec fn Progress.is_of(self, stay: Stay, rule: Exemption, as_of: Date) -> Bool {
  is_short = @nights < rule.after_nights
  is_over = stay.last < as_of.day_number()
  @holder == stay.holder
    and @first_night.day_number() == stay.first
    and @last_night.day_number() == stay.last
    and @nights == stay.last - stay.first + 1
    and match @outcome {
      :crossed(on) => not is_short and on.day_number() - stay.first + 1 == rule.after_nights
      :nights_to_go(count) => is_short and not is_over and @nights + count == rule.after_nights
      :fell_short => is_short and is_over
    }
}

// Whether `listed` describes all the stays that the rule counts, and no others.
pub spec fn are_those_of(listed: [Progress], rule: Exemption, stays: [Stay], as_of: Date) -> Bool {
  counted = stays.filter(stay => exemption.counts(rule, stay))
  listed.size == counted.size
    and every stay in counted {
      any progress in listed { progress.is_of(stay, rule, as_of) }
    }
    and every progress in listed {
      any stay in counted { progress.is_of(stay, rule, as_of) }
    }
}

// Returns the stays that the rule counts, in order of their first nights.
pub fn list(rule: Exemption, stays: [Stay], as_of: Date) -> List<Progress> {
  claim are_those_of(result, rule, stays, as_of)

  stays
    .filter(stay => exemption.counts(rule, stay))
    .sorted_by(stay => stay.first)
    .map(stay => progress_of(rule, stay, as_of))
}

fn progress_of(rule: Exemption, stay: Stay, as_of: Date) -> Progress {
  claim result.is_of(stay, rule, as_of)

  Progress {
    holder: stay.holder,
    first_night: Date.from_day_number(stay.first),
    last_night: Date.from_day_number(stay.last),
    nights: stay.nights(),
    outcome: outcome(rule, stay, as_of),
  }
}

fn outcome(rule: Exemption, stay: Stay, as_of: Date) -> Outcome {
  if exemption.crossing(rule, stay) is some(day) { return :crossed(Date.from_day_number(day)) }
  if stay.last < as_of.day_number() { return :fell_short }
  :nights_to_go(rule.after_nights - stay.nights())
}
