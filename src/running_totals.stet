// Says what each payer's amounts had come to at any point, without adding them up again. A point is
// a date, or anything else that's in order.
import ./book { Party }
import ./money { Usd }

pub type RunningTotals<Point: Ordered + Plain> { steps: Map<Party, List<Step<Point>>> }
  claim every _, steps in @steps { are_rising(steps) }

type Step<Point: Ordered + Plain> { at: Point, total: Usd }

spec fn are_rising<Point: Ordered + Plain>(steps: [Step<Point>]) -> Bool {
  every later in 0..steps.size {
    every earlier in 0..later {
      steps[earlier].at <= steps[later].at and steps[earlier].total <= steps[later].total
    }
  }
}

// An amount that counts from the point `at` on.
pub data Posting<Point: Ordered + Plain> { payer: Party, at: Point, amount: Usd }

pub spec fn Posting.amount_through(self, payer: Party, point: Point) -> Usd {
  if @payer == payer and @at <= point { @amount } else { 0 }
}

// Each payer's items must be in order of their points.
pub fn add_up<Item, Point: Ordered + Plain>(
  items: [Item],
  posting_of: pure fn(Item) -> Posting<Point>,
) -> RunningTotals<Point> {
  claim every payer: Party {
    every point: Point {
      result.through(payer, point)
        == items.sum(item => posting_of(item).amount_through(payer, point))
    }
  }

  var totals = RunningTotals<Point>()
  for item in items {
    Posting { payer, at, amount } = posting_of(item)
    totals.add(payer, at, amount)
  }

  totals
}

fn RunningTotals.new() -> RunningTotals<Point> {
  claim every payer: Party {
    every point: Point { result.through(payer, point) == 0 }
  }

  RunningTotals { steps: Map() }
}

fn RunningTotals.add(edit self, payer: Party, at: Point, amount: Usd) {
  require amount >= 0

  claim every party: Party {
    every point: Point {
      @through(party, point)
        == (old self).through(party, point)
          + if party == payer and at <= point { amount } else { 0 }
    }
  }

  edit steps = @steps.get_or_insert(payer, [])
  if steps.last() is some(latest) and at < latest.at { panic("amounts are added in order") }
  steps.push(Step { at, total: (steps.last()?.total else 0) + amount })
}

// Returns the total of the payer's amounts up to and including `point`.
pub fn RunningTotals.through(self, payer: Party, point: Point) -> Usd {
  steps = @steps.get(payer) else return 0
  steps[..steps.partition_point(step => step.at <= point)].last()?.total else 0
}

// Returns the first point at which the payer's total was at least `amount`, or none if it never
// was.
pub fn RunningTotals.reaches(self, payer: Party, amount: Usd) -> Point? {
  require amount > 0

  claim every point: Point {
    (result is some(first) and first <= point) == (@through(payer, point) >= amount)
  }

  steps = try @steps.get(payer)
  steps.get(steps.partition_point(step => step.total < amount))?.at
}
