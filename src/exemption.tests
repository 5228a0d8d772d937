import ./helpers/samples { acme, day, rule_without_refunds, state_rule, stay }

fn plain(held: Stay) -> Standing { Standing { stay: held, is_agreed: false } }
fn agreed(held: Stay) -> Standing { Standing { stay: held, is_agreed: true } }

fn status(rule: Exemption, standings: [Standing], night: Int, as_of: Int = 99) -> Status {
  judge(rule, standings, day(night).day_number(), day(as_of).day_number())
}

test "the threshold night is the last to be charged" {
  expect status(state_rule, [plain(stay(1, 29))], 1) == :taxable
  expect status(state_rule, [plain(stay(1, 30))], each(1, 30)) == :refundable(day(30))
  expect status(rule_without_refunds, [plain(stay(1, 31))], 30) == :taxable
  expect status(rule_without_refunds, [plain(stay(1, 31))], 31) == :exempt
}

test "a company's stay helps only where the rule counts it" {
  standings = [plain(stay(31, 31)), plain(stay(1, 31, acme))]
  expect status(state_rule, standings, 31) == :exempt
  expect status(Exemption { ..state_rule, counts_company_rooms: false }, standings, 31) == :taxable
}

test "a refund is due when the first of a night's stays gets there" {
  expect status(state_rule, [plain(stay(5, 50)), plain(stay(1, 50, acme))], 5)
    == :refundable(day(30))
}

test "an agreed night waits to see how the stay ends" {
  expect status(rule_without_refunds, [agreed(stay(1, 10))], 5, as_of: 10) == :exempt_for_now
  expect status(rule_without_refunds, [agreed(stay(1, 10))], 5, as_of: 11)
    == :taxable_again(day(11))
  expect status(rule_without_refunds, [agreed(stay(1, 30))], 5) == :exempt_as_agreed(day(30))
}

test "a broken agreement waits for the night's other stay, if that could refund it" {
  standings = [agreed(stay(1, 10)), plain(stay(1, 20, acme))]
  expect status(state_rule, standings, 5, as_of: 20) == :exempt_for_now
  expect status(state_rule, standings, 5, as_of: 21) == :taxable_again(day(21))
  expect status(rule_without_refunds, standings, 5, as_of: 20) == :taxable_again(day(11))
}
