import ../lodging_tax { Account }
import ./authority { Authority }
import ./book { Booking }
import ./helpers/samples {
  account, acme, acme_booking, agreement, ann, april, book_for, booking, day, february,
  rule_without_refunds, state, state_rule, state_without_refunds, stay, total_refunds, total_tax,
  town, with_collected,
}
import ./money { Usd }

fn plain(held: Stay) -> Standing { Standing { stay: held, is_agreed: false } }
fn agreed(held: Stay) -> Standing { Standing { stay: held, is_agreed: true } }

fn status(rule: Exemption, standings: [Standing], night: Int, as_of: Int = 99) -> Status {
  judge(rule, standings, day(night).day_number(), day(as_of).day_number())
}

test "the threshold night is the last to be charged" {
  expect status(state_rule, [plain(stay(1, 29))], 1) == :taxable
  expect status(state_rule, [plain(stay(1, 30))], each(1, 30)) == :refundable(day(30))
  expect status(rule_without_refunds, [plain(stay(1, 31))], 30) == :taxable
  expect status(rule_without_refunds, [plain(stay(1, 31))], 31) == :exempt
}

test "a company's stay helps only where the rule counts it" {
  standings = [plain(stay(31, 31)), plain(stay(1, 31, acme))]
  expect status(state_rule, standings, 31) == :exempt
  expect status(Exemption { ..state_rule, counts_company_rooms: false }, standings, 31) == :taxable
}

test "a refund is due when the first of a night's stays gets there" {
  expect status(state_rule, [plain(stay(5, 50)), plain(stay(1, 50, acme))], 5)
    == :refundable(day(30))
}

test "an agreed night waits to see how the stay ends" {
  expect status(rule_without_refunds, [agreed(stay(1, 10))], 5, as_of: 10) == :exempt_for_now
  expect status(rule_without_refunds, [agreed(stay(1, 10))], 5, as_of: 11)
    == :taxable_again(day(11))
  expect status(rule_without_refunds, [agreed(stay(1, 30))], 5) == :exempt_as_agreed(day(30))
}

test "a broken agreement waits for the night's other stay, if that could refund it" {
  standings = [agreed(stay(1, 10)), plain(stay(1, 20, acme))]
  expect status(state_rule, standings, 5, as_of: 20) == :exempt_for_now
  expect status(state_rule, standings, 5, as_of: 21) == :taxable_again(day(21))
  expect status(rule_without_refunds, standings, 5, as_of: 20) == :taxable_again(day(11))
}

test "a company's changing occupants qualify only where the rule says so" {
  bookings =
    List.filled_by(5, week => acme_booking("Guest {week}", "4", 1 + week * 7, 8 + week * 7))
  expect total_refunds(account(book_for(state, bookings))) == 150
  expect total_tax(account(book_for(town, bookings))) == 140
}

test "leaving early under an agreement makes its nights taxable again" {
  var book = book_for(state, [booking("Ann", "4", 1, 11)], [agreement(ann, 1, 61)])
  expect total_tax(account(book, as_of: 10)) == 0

  book.bookings[0] = with_collected(book.bookings[0], state, 12.50)
  left = account(book, as_of: 11)
  expect left.nights.all(taxed => taxed.status == :taxable_again(day(11)))
  expect total_tax(left) == 50
  expect left.nights.sum(taxed => taxed.back_tax()) == 37.50
}

test "a company's agreement does nothing where the rule doesn't count company rooms" {
  (counts_company_rooms, tax): (Bool, Usd) = each((false, 150), (true, 0))
  rule = Exemption { ..rule_without_refunds, counts_company_rooms }
  authority = Authority { ..state, exemption: rule }
  book = book_for(authority, [acme_booking("Bob", "1", 4, 64)], [agreement(acme, 4, 64)])
  expect total_tax(account(book)) == tax
}

// Earlier nights aren't refunded. Acme signs for Bob's nights 1 to 35, and for a second room on
// nights 20 to 59. Its second stay ends when Bob leaves.
fn with_a_second_room(bookings: List<Booking>, as_of: Int = april(30)) -> Account {
  bob = acme_booking("Bob", "1", 1, 36)
  agreements = [agreement(acme, 1, 36), agreement(acme, 20, 60)]
  account(book_for(state_without_refunds, bookings + [bob], agreements), as_of)
}

test "a company owes nothing when both of its guests stay as promised" {
  result = with_a_second_room([acme_booking("Cy", "2", 20, 60)])
  expect total_tax(result) == 0 and result.back_taxes.is_empty()
  expect result.filings.all(it => it.tax_due == 0)
}

test "a company's second guest is exempt for now, until his own stay reaches the threshold" {
  as_of = each(38, 48, 49, april(30))
  status: Status = if as_of < 49 { :exempt_for_now } else { :exempt_as_agreed(day(49)) }
  expect with_a_second_room([acme_booking("Cy", "2", 20, 60)], as_of).nights[..16]
    .all(it => it.status == status)
}

test "if a company's second guest leaves early, it owes his agreed nights' tax on that day" {
  expect with_a_second_room([acme_booking("Cy", "2", 20, 41)]).back_taxes
      .map(it => (it.payer, it.amount, it.due_on))
    == [(acme, 80, day(41))]
}

test "a company owes back tax if another guest takes its second guest's place" {
  result = with_a_second_room([acme_booking("Cy", "2", 20, 41), acme_booking("Dee", "2", 41, 60)])
  expect result.back_taxes.map(it => (it.payer, it.amount, it.due_on)) == [(acme, 80, day(41))]
}

test "a company owes back tax on an empty second room, though it's kept as promised" {
  empty = Booking { ..acme_booking("Cy", "2", 23, 63), guest: none }
  agreements = [agreement(acme, 4, 39), agreement(acme, 23, 63)]
  book = book_for(state_without_refunds, [acme_booking("Bob", "1", 4, 39), empty], agreements)
  expect account(book).back_taxes.map(it => (it.payer, it.amount, it.due_on))
    == [(acme, 80, day(february(8)))]
}
