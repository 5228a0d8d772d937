// Says what each payer's amounts had come to on any date, without adding them up again.
import time { Date }
import ./book { Party }
import ./money { Usd }

pub type RunningTotals { steps: Map<Party, List<Step>> }
  claim every _, steps in @steps { are_rising(steps) }

type Step { on: Date, total: Usd }

spec fn are_rising(steps: [Step]) -> Bool {
  every later in 0..steps.size {
    every earlier in 0..later {
      steps[earlier].on <= steps[later].on and steps[earlier].total <= steps[later].total
    }
  }
}

pub fn RunningTotals.new() -> RunningTotals {
  claim every payer: Party {
    every date: Date { result.through(payer, date) == 0 }
  }

  RunningTotals { steps: Map() }
}

// Amounts must be added in order of date.
pub fn RunningTotals.add(edit self, payer: Party, on: Date, amount: Usd) {
  require amount >= 0

  claim every party: Party {
    every date: Date {
      @through(party, date)
        == (old self).through(party, date) + if party == payer and on <= date { amount } else { 0 }
    }
  }

  edit steps = @steps.get_or_insert(payer, [])
  if steps.last() is some(latest) and on < latest.on { panic("amounts are added in order of date") }
  steps.push(Step { on, total: (steps.last()?.total else 0) + amount })
}

// Returns the total of the payer's amounts that are dated on or before `date`.
pub fn RunningTotals.through(self, payer: Party, date: Date) -> Usd {
  steps = @steps.get(payer) else return 0
  steps[..steps.partition_point(step => step.on <= date)].last()?.total else 0
}

// Returns the first date on which the payer's total was at least `amount`, or none if it never was.
pub fn RunningTotals.reaches(self, payer: Party, amount: Usd) -> Date? {
  require amount > 0

  claim every date: Date {
    (result is some(first) and first <= date) == (@through(payer, date) >= amount)
  }

  steps = try @steps.get(payer)
  steps.get(steps.partition_point(step => step.total < amount))?.on
}
