import ../lodging_tax { Account }
import ./book { Booking }
import ./exemption { Status }
import ./facts { Facts }
import ./helpers/motels { Length }
import ./helpers/samples {
  account, acme, acme_booking, agreement, ann, book_for, booking, day, rule_without_refunds, state,
  state_without_refunds, stay, total_tax,
}

fn starts(agreements: [Agreement], stays: [Stay]) -> List<Int?> {
  covered_from(rule_without_refunds, agreements, stays)
    .map(since => since.map(it => it - day(0).day_number()))
}

test "an agreement has to be long enough, the holder's own and honored" {
  expect starts([agreement(ann, 1, 31)], [stay(1, 3)]) == [1]
  expect starts([agreement(ann, 1, 30)], [stay(1, 3)]) == [none]
  expect starts([agreement(:company("Ann"), 1, 31)], [stay(1, 3)]) == [none]
  expect covered_from(
    Exemption { ..rule_without_refunds, honors_agreements: false },
    [agreement(ann, 1, 31)],
    [stay(1, 3)],
  ) == [none]
}

test "an agreement covers nothing before it's signed, or before its own check-in" {
  expect starts([Agreement { ..agreement(ann, 1, 31), signed_on: day(3) }], [stay(1, 9)]) == [3]
  expect starts([Agreement { ..agreement(ann, 5, 35), signed_on: day(1) }], [stay(1, 9)]) == [5]
  expect starts([Agreement { ..agreement(ann, 1, 31), signed_on: day(10) }], [stay(1, 9)]) == [none]
}

test "an agreement covers nothing if it's signed once its own nights are over" {
  expect starts([Agreement { ..agreement(ann, 1, 31), signed_on: day(30) }], [stay(1, 40)]) == [30]
  expect starts([Agreement { ..agreement(ann, 1, 31), signed_on: day(31) }], [stay(1, 40)])
    == [none]
}

test "after a break, an agreement counts only if enough of it is left" {
  expect starts([agreement(ann, 1, 41)], [stay(1, 5), stay(11, 12)]) == [1, 11]
  expect starts([agreement(ann, 1, 41)], [stay(1, 5), stay(12, 13)]) == [1, none]
}

test "a second room needs an agreement for a second room" {
  stays = [stay(1, 50), stay(1, 2, rank: 1)]
  expect starts([agreement(ann, 1, 31)], stays) == [1, none]
  expect starts([Agreement { ..agreement(ann, 1, 31), rooms: 2 }], stays) == [1, 1]
  expect starts([agreement(ann, 1, 31), agreement(ann, 1, 31)], stays) == [1, 1]
}

test "a new agreement goes to the new room, and not to one that's already tax-free" {
  expect starts(
    [agreement(ann, 20, 60), agreement(ann, 1, 31)],
    [stay(1, 70), stay(20, 59, rank: 1)],
  ) == [1, 20]
  expect starts([agreement(ann, 40, 80)], [stay(1, 90), stay(40, 79, rank: 1)]) == [none, 40]
}

test "a resident's agreement doesn't cover a visitor's room, if it begins by her threshold night" {
  stays = [stay(1, 90), stay(50, 51, rank: 1)]
  expect starts([agreement(ann, 30, 200)], stays) == [30, none]
  expect starts([agreement(ann, 31, 200)], stays) == [none, 50]
  expect starts([Agreement { ..agreement(ann, 30, 200), signed_on: day(31) }], stays) == [none, 50]
}

test "a resident's renewal doesn't cover a visitor's room, once her first agreement has run out" {
  overlapping = [agreement(ann, 1, 41), agreement(ann, 35, 200)]
  expect starts(overlapping, [stay(1, 90), stay(41, 42, rank: 1)]) == [1, 41]
  expect starts(overlapping, [stay(1, 90), stay(42, 43, rank: 1)]) == [1, none]
}

test "a renewal has to take effect by the check-out of an agreement that the stay itself used" {
  stays = [stay(1, 90), stay(50, 51, rank: 1)]
  expect starts([agreement(ann, 1, 41), agreement(ann, 41, 200)], stays) == [1, none]
  expect starts(
    [agreement(ann, 1, 41), Agreement { ..agreement(ann, 41, 200), signed_on: day(42) }],
    stays,
  ) == [1, 50]

  // The first of these was never the resident's.
  expect starts([agreement(ann, 31, 70), agreement(ann, 40, 200)], stays) == [none, 50]
}

test "a crew keeps its agreement if another room's runs out while it's away" {
  stays = [stay(1, 90), stay(35, 38, rank: 1), stay(43, 90, rank: 1)]
  expect starts([agreement(ann, 1, 41), agreement(ann, 35, 200)], stays) == [1, 35, 43]
}

test "a company with an agreement for each room is covered for a room that starts a day late" {
  bookings: List<Booking> = [acme_booking("Ann", "1", 1, 61), acme_booking("Bob", "2", 2, 61)]
  signed = agreement(acme, 1, 61)
  expect total_tax(account(book_for(state, bookings, [signed, signed]), as_of: 20)) == 0
}

test "a crew that comes back is covered by the longer agreement, whichever was entered first" {
  bookings: List<Booking> = [
    acme_booking("Ann", "1", 1, 99),
    acme_booking("Bob", "2", 1, 5),
    acme_booking("Bob", "2", 10, 99),
  ]
  short = agreement(acme, 1, 31)
  long = agreement(acme, 1, 99)
  agreements: List<Agreement> = if each(true, false) { [short, long] } else { [long, short] }
  result = account(book_for(state, bookings, agreements), as_of: 20)
  expect result.nights.filter(it => it.night.booking == 2).all(it => it.status == :exempt_for_now)
}

// Acme has had Bob's room since January 1. On February 25 it signs for one room from March 1, and
// Cy arrives on March 2.
fn with_a_late_worker(check_out: Int, earlier: List<Agreement> = []) -> Account {
  bob = acme_booking("Bob", "1", 1, none)
  cy = acme_booking("Cy", "2", 61, check_out)
  signed = Agreement { ..agreement(acme, 60, 105), signed_on: day(56) }
  account(book_for(state_without_refunds, [bob, cy], earlier + [signed]))
}

test "an agreement waits for a late worker, and isn't spent on a room that's already exempt" {
  result = with_a_late_worker(105)
  expect result.nights
    .filter(it => it.night.guest == "Cy")[..30]
    .all(it => it.status == :exempt_as_agreed(day(90)))
  expect result.filings.map(it => it.tax_due) == [150, 0, 0, 0]
}

test "if a late worker leaves before his agreement ends, the company owes his tax" {
  result = with_a_late_worker(71)
  expect result.nights.filter(it => it.night.guest == "Cy").map(it => it.status)
    == List.filled(10, Status.taxable_again(day(71)))
  expect result.back_taxes.map(it => (it.payer, it.amount, it.due_on)) == [(acme, 50, day(71))]
}

test "an agreement renews an exempt room only if that room's last one lasts until it begins" {
  expect with_a_late_worker(105, [agreement(acme, 1, 60)]).filings.map(it => it.tax_due)
    == [0, 0, 150, 0]
  expect with_a_late_worker(105, [agreement(acme, 1, 59)]).filings.map(it => it.tax_due)
    == [0, 0, 0, 0]
}

// One holder's rooms and agreements. The agreements begin within days of each other, so they
// compete for the rooms, which a generated motel's seldom do.
type Days = Int where 1 <= it <= 12
type Few = u32 where 1 <= it <= 3
type Visit { start: Days, nights: Length }
type Paper { signed: Few, start: Few, nights: Days, rooms: Few }
type Holding { threshold: Few, visits: [Visit; 8], papers: [Paper; 3] }

fn Holding.agreements(self) -> List<Agreement> {
  @papers.map(paper => Agreement {
    ..agreement(ann, paper.start, paper.start + paper.nights),
    signed_on: day(paper.signed),
    rooms: paper.rooms,
  })
}

fn Holding.cover(self, agreements: [Agreement], older: List<Booking> = []) -> List<DayNumber?> {
  bookings = List.filled_by(@visits.size, room => {
    Visit { start, nights } = @visits[room]
    booking("Ann", "{room}", start, start + nights)
  })

  stays = Facts(older + bookings, [], [], day(99)).occupancy.stays
  covered_from(Exemption { ..rule_without_refunds, after_nights: @threshold }, agreements, stays)
}

test "it makes no difference how rooms are divided among agreements" (holding: Holding) {
  agreements = holding.agreements()
  singles = agreements.flat_map(it => List.filled(it.rooms, Agreement { ..it, rooms: 1 }))
  expect holding.cover(singles) == holding.cover(agreements)
}

test "it makes no difference in which order agreements are entered" (holding: Holding) {
  agreements = holding.agreements()
  expect holding.cover(agreements.reversed()) == holding.cover(agreements)
}

test "a room that was exempt before any agreement costs no other its cover" (holding: Holding) {
  agreements = holding.agreements()
  resident = booking("Ann", "old", 1 - holding.threshold, 99)
  with_resident = holding.cover(agreements, older: [resident])
  expect with_resident[1..] == holding.cover(agreements)
}
