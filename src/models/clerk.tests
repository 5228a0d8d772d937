// A plain model of all the rules, which calls none of the library's. The library looks back over
// whole stays. The model is a clerk who works one night at a time, and never looks ahead.
import time { Date }
import ../../lodging_tax { assess }
import ../authority { Authority, Exemption }
import ../book { Agreement, Book, Booking, Party, Payment }
import ../crossings { Outcome, Progress }
import ../exemption { Status }
import ../filings { Filing }
import ../helpers/cashiers { Cashier }
import ../helpers/motels { Motel, Offset, Rule, last_offset }
import ../ledger { Balance }
import ../mistakes { Mistake }
import ../money { Coin, Usd }
import ../nights { Night }
import ../settlements { Settlement }
import ../till { RefundBalance }

// One night in the ledger. `hopes` has the runs that would free it by reaching the threshold.
type Line {
  night: Night,
  status: Status = :taxable,
  full_tax: Usd,
  collected: Usd = 0,
  hopes: List<Size> = [],
  is_credited: Bool = false,
}

// A stay so far. `line` is its latest night, and `agreements` has those that cover it.
type Run {
  holder: Party,
  first: Date,
  last: Date,
  nights: Int = 0,
  line: Size? = none,
  agreements: List<Size> = [],
  crossed: Date? = none,
  saw_agreement: Bool = false,  // whether one of its holder's was in effect on any of its nights
}

// Money that falls due for one night.
type Due { night: Night, on: Date, amount: Usd, paid: Usd = 0 }

type Refusal { on: Date, position: Size, owed: Usd }

type Clerk {
  book: Book,
  authority: Authority,
  rule: Exemption,
  lines: List<Line> = [],
  runs: List<Run> = [],
  rooms_opened: Map<Size, Int> = Map(),  // how many of each agreement's rooms have ever been used
  refunds: List<Due> = [],
  back_taxes: List<Due> = [],
  filings: List<Filing> = [],
  refusals: List<Refusal> = [],
}

fn Clerk.work(edit self, today: Date) {
  @enter_nights(today)
  for position in 0..@book.payments.size {
    payment = @book.payments[position]
    if payment.on == today and payment.authority == @authority.name { @pay(payment, position) }
  }

  for line in 0..@lines.size { @take_credit(line) }

  edit filing = @filings.last() else return
  balance = filing.tax_due - filing.brought_forward
  (filing.to_pay, filing.carried_forward) = if balance < 0 { (0, -balance) } else { (balance, 0) }
}

fn Clerk.enter_nights(edit self, today: Date) {
  first_line = @lines.size
  for index in 0..@book.bookings.size {
    night = night_of(@book.bookings[index], index, today) else continue
    @lines.push(Line { night, full_tax: @full_tax(night) })
  }

  if @lines.is_empty() { return }
  if not @filings.any(filing => today <= filing.last_day) { @open_period(today) }

  var lines_by_holder = Map<Party, List<Size>>()
  for line in first_line..@lines.size {
    night = @lines[line].night
    if night.guest is some(name) { lines_by_holder.get_or_insert(:person(name), []).push(line) }
    if night.payer is :company(_) { lines_by_holder.get_or_insert(night.payer, []).push(line) }
  }

  for holder, lines in lines_by_holder {
    if holder is :person(_) or @rule.counts_company_rooms { @extend_runs(holder, lines, today) }
  }

  if @rule.honors_agreements { @apply_agreements(today) }
  for line in first_line..@lines.size { @bill(line) }
  for line in 0..@lines.size { @review(line, today) }
}

fn night_of(booking: Booking, index: Size, date: Date) -> Night? {
  if date < booking.check_in or (booking.check_out is some(out) and out <= date) { return none }

  var room = booking.room
  for change in booking.room_changes.sorted_by(change => change.on) {
    if change.on <= date { room = change.room }
  }

  (amount, count) = match booking.rent {
    :nightly(rent) => (rent, 1)
    :weekly(rent) => (rent, 7)
    :total(rent) => (rent, time.days_between(booking.check_in, booking.check_out else date))
  }

  nights_to_come = count - 1 - time.days_between(booking.check_in, date) % count
  rent = Usd.units((amount.units + nights_to_come) / count)
  payer = booking.paid_by else Party.person(booking.guest else panic("someone pays"))
  Night { date, room, guest: booking.guest, payer, rent, booking: index }
}

// Tonight's tax is what it adds to its bill.
fn Clerk.full_tax(self, night: Night) -> Usd {
  booking = @book.bookings[night.booking]
  earlier = @lines.map(line => line.night).filter(other => {
    other.booking == night.booking and bill_number(booking, other) == bill_number(booking, night)
  })

  tax_on(@authority, earlier + [night]) - tax_on(@authority, earlier)
}

fn bill_number(booking: Booking, night: Night) -> Int {
  nights_before = time.days_between(booking.check_in, night.date)
  match booking.rent {
    :nightly(_) => nights_before
    :weekly(_) => nights_before / 7
    :total(_) => 0
  }
}

fn tax_on(authority: Authority, bill: [Night]) -> Usd {
  var exact = 0, flat_taxes: Usd = 0
  for night in bill {
    var percent = authority.percent, flat = authority.per_night
    for change in authority.rate_changes.sorted_by(change => change.on) {
      if change.on <= night.date { (percent, flat) = (change.percent, change.per_night else 0) }
    }

    exact += night.rent.units * percent.units
    flat_taxes += flat
  }

  half_cents = exact / 500_000
  Usd.units(half_cents.ceil_div(2)) + flat_taxes
}

fn Clerk.open_period(edit self, today: Date) {
  months = match @authority.filing {
    :monthly => 1
    :quarterly => 3
    :yearly => 12
  }

  first_day = Date { year: today.year, month: today.month - (today.month - 1) % months, day: 1 }
  last_day = first_day.plus_months(months)?.plus_days(-1) else panic("that's a date")
  brought_forward = @filings.last()?.carried_forward else 0
  @filings.push(Filing { first_day, last_day, brought_forward })
}

// Gives each of a holder's lines for tonight to one run.
fn Clerk.extend_runs(edit self, holder: Party, tonight: [Size], today: Date) {
  var open = List<Size>()
  for index, run in @runs {
    if run.holder == holder and run.last.plus_days(1) == today { open.push(index) }
  }

  open = @kept(open, tonight)
  while open.size < tonight.size {
    open.push(@runs.size)
    @runs.push(Run { holder, first: today, last: today })
  }

  is_agreed =
    @book.agreements.any(it => it.signed_by == holder and start_of(it) <= today < it.check_out)
  for run, line in @pair_up(open, tonight) {
    @runs[run].line = line
    @runs[run].last = today
    @runs[run].nights += 1
    if @runs[run].nights == @rule.after_nights { @runs[run].crossed = today }
    if is_agreed { @runs[run].saw_agreement = true }
  }
}

// The oldest runs go on. Of those that began together, the ones with most in common with tonight's
// lines do, unless they've seen an agreement.
fn Clerk.kept(self, open: [Size], tonight: [Size]) -> List<Size> {
  var kept = List<Size>()
  for peers in open.chunks_by(run => @runs[run].first) {
    lines = @pair_up(kept + peers, tonight)
    in_turn = peers.sorted_by(run => {
      if @runs[run].saw_agreement { return 0 }
      line = lines.get(run) else return 4

      // A renewal is as good as a booking that goes on.
      max(@distance(@runs[run], @lines[line].night), 1)
    })

    kept.extend(in_turn.first_items(tonight.size - kept.size))
  }

  kept.sorted()
}

// Gives each run the line that's most like its last, for as long as there are lines.
fn Clerk.pair_up(self, runs: [Size], tonight: [Size]) -> Map<Size, Size> {
  var pairs = runs.flat_map(run => tonight.map(line => (run, line)))
  pairs.sort_by(((run, line)) => {
    night = @lines[line].night
    (@distance(@runs[run], night), run, night.rent, night.booking)
  })

  var lines = Map<Size, Size>()
  for (run, line) in pairs {
    if not lines.has(run) and not lines.values().has(line) { lines[run] = line }
  }

  lines
}

// How unlike a run's latest night this one is.
fn Clerk.distance(self, run: Run, night: Night) -> Int {
  before = @lines[run.line else return 4].night
  if before.booking == night.booking { return 0 }
  if before.guest == night.guest and before.room == night.room { return 1 }
  if before.guest == night.guest and night.guest is not none { return 2 }
  if before.room == night.room { 3 } else { 4 }
}

fn start_of(agreement: Agreement) -> Date { max(agreement.signed_on, agreement.check_in) }

fn Clerk.is_tax_free(self, run: Run) -> Bool {
  run.nights > @rule.after_nights or not run.agreements.is_empty()
}

// An agreement is offered to a run on the first night that both of them are in force, and that the
// run's earlier agreements aren't.
fn Clerk.apply_agreements(edit self, today: Date) {
  in_order = @book.agreements.sorted_by(agreement => (start_of(agreement), agreement.check_out))
  for number, agreement in in_order {
    var needy = List<Size>(), others = List<Size>()
    for index, run in @runs {
      if run.holder != agreement.signed_by or run.last != today { continue }
      waits = run.agreements.filter(other => other < number).map(other => in_order[other].check_out)
      if today != (waits + [start_of(agreement), run.first]).max() { continue }
      promised = time.days_between(max(agreement.check_in, run.first), agreement.check_out)
      if today >= agreement.check_out or promised < @rule.after_nights { continue }
      renews = run.agreements.any(other => in_order[other].check_out >= start_of(agreement))
      if run.nights > @rule.after_nights and not renews { continue }
      if @is_tax_free(run) { others.push(index) } else { needy.push(index) }
    }

    for index in needy + others {
      in_use = @runs.count(run => run.last == today and run.agreements.has(number))
      has_waited = today != start_of(agreement) and today != @runs[index].first
      if has_waited or in_use == (@rooms_opened.get(number) else 0) {
        if @rooms_opened.get(number) == Int(agreement.rooms) { continue }
        @rooms_opened.increment(number)
      }

      @runs[index].agreements.push(number)
    }
  }
}

// Enters one of tonight's lines in the return.
fn Clerk.bill(edit self, index: Size) {
  var line = @lines[index]
  signers = @runs.filter(run => run.line == index and not run.agreements.is_empty())
  hopes_for_all = @rule.refunds_earlier_nights or signers.any(run => run.holder is :company(_))
  for number, run in @runs {
    if run.line != index { continue }
    is_agreed = not run.agreements.is_empty()
    if is_agreed or hopes_for_all { line.hopes.push(number) }
    if is_agreed and line.status is :taxable { line.status = :exempt_for_now }
    if run.nights > @rule.after_nights { line.status = :exempt }
  }

  night = line.night
  charged: Usd = if line.status is :taxable { line.full_tax } else { 0 }
  booking = @book.bookings[night.booking]
  line.collected = charged
  if booking.tax_collected is some(entered) {
    used = @lines.filter(other => other.night.booking == night.booking).sum(it => it.collected)
    left = (entered.get(@authority.name) else 0) - used
    is_last = night.date.plus_days(1) == booking.check_out
    line.collected = if is_last { left } else { min(left, line.full_tax) }
  }

  edit filing = @filings[@filings.size - 1]
  filing.rent += night.rent
  filing.collected += line.collected
  filing.charged += charged
  filing.tax_due += charged
  if line.status is :taxable { filing.taxable_rent += night.rent }
  if line.status is :exempt {
    filing.refunded += line.collected
    @refunds.push(Due { night, on: night.date, amount: line.collected })
  }

  @lines[index] = line
}

// Looks at whether a line's runs have just reached the threshold, or have all ended.
fn Clerk.review(edit self, index: Size, today: Date) {
  edit line = @lines[index]
  edit filing = @filings[@filings.size - 1]
  if line.status is not :taxable | :exempt_for_now { return }

  if line.hopes.any(run => @runs[run].crossed == today) {
    filing.refunded += line.collected
    @refunds.push(Due { night: line.night, on: today, amount: line.collected })
    if line.status is :taxable {
      line.status = :refundable(today)
    } else {
      line.status = :exempt_as_agreed(today)
    }
  } else if line.status is :exempt_for_now and line.hopes.all(run => @runs[run].last < today) {
    line.status = :taxable_again(today)
    filing.taxable_rent += line.night.rent
    filing.taxable_again += line.full_tax
    filing.tax_due += line.full_tax
    @back_taxes.push(Due { night: line.night, on: today, amount: line.full_tax - line.collected })
  }
}

// None of the dues is after today.
fn Clerk.pay(edit self, payment: Payment, position: Size) {
  edit dues = if payment.kind is :refund { @refunds } else { @back_taxes }
  dues.sort_by(due => (due.on, due.night.date, due.night.booking))
  var left: Usd = payment.amount
  for edit due in dues {
    if due.night.payer != payment.payer or due.amount <= 0 { continue }
    part = min(left, due.amount - due.paid)
    due.paid += part
    left -= part
  }

  if left > 0 {
    @refusals.push(Refusal { on: payment.on, position, owed: payment.amount - left })
    return
  }

  edit filing = @filings[@filings.size - 1]
  match payment.kind {
    :refund => filing.refunds_paid += payment.amount
    :back_tax => filing.back_tax_paid += payment.amount
  }
}

// Credits a refundable night on the first day that the rule allows.
fn Clerk.take_credit(edit self, index: Size) {
  edit line = @lines[index]
  if line.status is not :refundable(_) or line.is_credited { return }

  is_owed = @refunds.any(due => due.night == line.night and due.paid < due.amount)
  if @rule.credits_when_paid and is_owed { return }

  edit filing = @filings[@filings.size - 1]
  filing.taxable_rent -= line.night.rent
  filing.credited += line.full_tax
  filing.tax_due -= line.full_tax
  line.is_credited = true
}

fn Clerk.progress(self, run: Run, today: Date) -> Progress {
  outcome: Outcome = match run.crossed {
    some(on) => :crossed(on)
    none if run.last == today => :nights_to_go(@rule.after_nights - run.nights)
    none => :fell_short
  }

  Progress {
    holder: run.holder,
    first_night: run.first,
    last_night: run.last,
    nights: run.nights,
    outcome,
  }
}

fn add_up(dues: [Due]) -> List<Settlement> {
  groups = dues.filter(due => due.amount > 0).group_by(due => (due.night.payer, due.on)).values()
  groups.map(group => {
    dates = group.map(due => due.night.date).sorted()
    Settlement {
      payer: group[0].night.payer,
      due_on: group[0].on,
      amount: group.sum(due => due.amount),
      nights: group.size,
      first_night: dates[0],
      last_night: dates[dates.size - 1],
      paid: group.sum(due => due.paid),
    }
  })
}

fn outstanding(lines: [Settlement]) -> List<Balance> {
  open = lines.filter(line => line.paid < line.amount)
  oldest =
    open.filter(line => not open.any(it => it.payer == line.payer and it.due_on < line.due_on))
  oldest.map(line => {
    own = lines.filter(it => it.payer == line.payer)
    Balance {
      since: line.due_on,
      payer: line.payer,
      amount: own.sum(it => it.amount) - own.sum(it => it.paid),
    }
  })
}

// Counts out dollars and then coins, for as long as that doesn't pay more than is owed.
fn count_out(balance: Balance, smallest_coin: Coin?) -> RefundBalance {
  Balance { since, payer, amount } = balance
  coin = smallest_coin else return RefundBalance { since, payer, amount, cash: amount }
  var cash: Usd = 0
  while cash + 1 <= amount { cash += 1 }
  while cash + coin <= amount { cash += coin }
  RefundBalance { since, payer, amount, cash }
}

fn tally<T: Key + Copy>(items: [T]) -> Map<T, Int> {
  var counts = Map<T, Int>()
  for item in items { counts.increment(item) }
  counts
}

fn clerk_after(motel: Motel, book: Book, authority: Authority, as_of: Date) -> Clerk {
  var clerk = Clerk { book, authority, rule: authority.exemption else panic("a motel has a rule") }

  // A payment may be dated the day before the first night.
  for today in motel.date(-1).through(as_of) { clerk.work(today) }
  clerk
}

fn expect_the_clerks_account(motel: Motel, book: Book, offset: Int) {
  as_of = motel.date(offset)
  clerk = clerk_after(motel, book, book.authorities[0], as_of)
  account = assess(book, as_of).accounts[0]
  lines = clerk.lines.sorted_by(line => line.night.booking)
  expect account.nights.map(it => (it.night, it.status, it.full_tax, it.collected))
    == lines.map(it => (it.night, it.status, it.full_tax, it.collected))
  expect account.filings == clerk.filings

  // These are in order of date, and no rule says how ties are listed.
  expect tally(account.stays) == tally(clerk.runs.map(run => clerk.progress(run, as_of)))
  expect tally(account.refunds) == tally(add_up(clerk.refunds))
  expect tally(account.back_taxes) == tally(add_up(clerk.back_taxes))
  expect account.stays.map(stay => stay.first_night).is_sorted()
  expect account.refunds.map(refund => refund.due_on).is_sorted()
  expect account.back_taxes.map(back_tax => back_tax.due_on).is_sorted()

  expect account.refunds_owed
    == outstanding(account.refunds).map(balance => count_out(balance, book.smallest_coin))
  expect account.back_taxes_owed == outstanding(account.back_taxes)
}

test "an account is the clerk's, once every stay is settled" (motel: Motel) {
  expect_the_clerks_account(motel, motel.book(), last_offset)
}

test "an account is the clerk's, while stays are still going" (motel: Motel, offset: Offset) {
  expect_the_clerks_account(motel, motel.book(), offset)
}

test "an account is the clerk's, where rooms tie" (drawn: Motel, offset: Offset) {
  motel = drawn.with_ties()
  expect_the_clerks_account(motel, motel.book(), offset)
  expect_the_clerks_account(motel, motel.book(), last_offset)
}

test "an account is the clerk's, with payments" (
  motel: Motel,
  town: Rule,
  cashier: Cashier,
  offset: Offset,
) {
  book = cashier.pay(motel, motel.book_with_town(town))
  expect_the_clerks_account(motel, book, offset)
  expect_the_clerks_account(motel, book, last_offset)
}

// Changes a payment that was right, so that it may be too large.
type Blunder = no_change | a_cent_more | a_day_early | other_kind

type Blunders { cashier: Cashier, each_payment: [Blunder; 8] }

fn Blunders.pay(self, motel: Motel, take book: Book) -> Book {
  var paid = @cashier.pay(motel, book)
  for index, edit payment in paid.payments {
    match @each_payment[index] {
      :no_change => {}
      :a_cent_more => payment.amount += 0.01
      :a_day_early => payment.on = payment.on.plus_days(-1) else panic("that's a date")
      :other_kind => payment.kind = if payment.kind is :refund { :back_tax } else { :refund }
    }
  }

  paid
}

test "a book is refused at the first payment that a clerk refuses" (
  motel: Motel,
  town: Rule,
  blunders: Blunders,
) {
  book = blunders.pay(motel, motel.book_with_town(town))
  as_of = motel.date(last_offset)
  refusals = book.authorities.flat_map(it => clerk_after(motel, book, it, as_of).refusals)
  expected = refusals
    .min_by(it => (it.on, it.position))
    .map(it => Mistake { entry: :payment(it.position), problem: :overpaid(it.owed, it.on) })
  expect mistake_in(book, as_of) == expected
}

fn mistake_in(book: Book, as_of: Date) -> Mistake? {
  _ = assess(book, as_of) catch mistake { return mistake }
  none
}
