// Says what each payer's amounts had come to on any date, without adding them up again.
import time { Date }
import ./book { Party }
import ./money { Usd }

pub type RunningTotals { steps: Map<Party, List<Step>> }

type Step { on: Date, total: Usd }

pub fn RunningTotals.new() -> RunningTotals { RunningTotals { steps: Map() } }

// Amounts must be added in order of date.
pub fn RunningTotals.add(edit self, payer: Party, on: Date, amount: Usd) {
  edit steps = @steps.get_or_insert(payer, [])
  steps.push(Step { on, total: (steps.last()?.total else 0) + amount })
}

// Returns the total of the payer's amounts that are dated on or before `date`.
pub fn RunningTotals.through(self, payer: Party, date: Date) -> Usd {
  steps = @steps.get(payer) else return 0
  steps[..steps.partition_point(step => step.on <= date)].last()?.total else 0
}

// Returns the first date on which the payer's total was at least `amount`, or none if it never was.
pub fn RunningTotals.reaches(self, payer: Party, amount: Usd) -> Date? {
  steps = try @steps.get(payer)
  steps.get(steps.partition_point(step => step.total < amount))?.on
}
