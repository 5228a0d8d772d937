// A state or a town that taxes lodging: its rates, and its rule for long stays.
import json { Json }
import time { Date }
import ./money { Amount, Percent }

pub data Authority {
  name: Text,
  percent: Percent,
  per_night: Amount = 0,                // a flat tax on each night, on top of the percentage
  rate_changes: List<RateChange> = [],  // in any order
  filing: Frequency,
  exemption: Exemption? = none,  // With none, every night is taxed.
}

// It may leave out `per_night` only if the rate before it has no flat tax.
pub data RateChange { on: Date, percent: Percent, per_night: Amount? = none }

pub table Frequency | months: Int {
  monthly           | 1
  quarterly         | 3
  yearly            | 12
}

pub type Threshold = Int where it >= 1, "must be at least 1"

// These are matters of law, so only the last has a default, which older books rely on.
pub data Exemption {
  after_nights: Threshold,
  refunds_earlier_nights: Bool,
  honors_agreements: Bool,
  counts_company_rooms: Bool,       // whether a company's stay goes on when the occupant changes
  credits_when_paid: Bool = false,  // whether a credit waits until the payer has the refund
}

pub Authority is Json

internal data Rate { percent: Percent, per_night: Amount }

internal fn Authority.rate_on(self, date: Date) -> Rate {
  // The rate is that of the latest change on or before the date, or else the first rate.
  claim if every change in @rate_changes { date < change.on } {
    result.percent == @percent and result.per_night == @per_night
  } else {
    any change in @rate_changes {
      change.on <= date
        and result.percent == change.percent
        and result.per_night == (change.per_night else 0)
        and not any later in @rate_changes { change.on < later.on <= date }
    }
  }

  match @rate_changes.filter(change => change.on <= date).max_by(change => change.on) {
    some(change) => Rate { percent: change.percent, per_night: change.per_night else 0 }
    none => Rate { percent: @percent, per_night: @per_night }
  }
}
