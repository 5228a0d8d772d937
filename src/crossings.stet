// Says when each stay crossed one authority's threshold, or how far it has to go.
import json { Json }
import time { Date }
import ./authority { Exemption }
import ./book { Party }
import ./exemption
import ./stays { Stay }

pub data Progress {
  holder: Party,
  first_night: Date,
  last_night: Date,
  nights: Int,
  outcome: Outcome,
}

pub type Outcome = crossed(on: Date) | nights_to_go(Int) | fell_short

pub Progress is Json

// Returns the stays that the rule counts, in order of their first nights.
pub fn list(rule: Exemption, stays: [Stay], as_of: Date) -> List<Progress> {
  stays
    .filter(stay => exemption.counts(rule, stay))
    .sorted_by(stay => stay.first)
    .map(stay => Progress {
      holder: stay.holder,
      first_night: Date.from_day_number(stay.first),
      last_night: Date.from_day_number(stay.last),
      nights: stay.nights(),
      outcome: outcome(rule, stay, as_of),
    })
}

fn outcome(rule: Exemption, stay: Stay, as_of: Date) -> Outcome {
  if exemption.crossing(rule, stay) is some(day) { return :crossed(Date.from_day_number(day)) }
  if stay.last < as_of.day_number() { return :fell_short }
  :nights_to_go(rule.after_nights - stay.nights())
}
