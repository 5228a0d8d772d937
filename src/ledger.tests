import ../lodging_tax { assess }
import ./book { Book, Booking, Payment }
import ./helpers/books { anns_book, dees_book, dees_first_week, overcharged, repaid_in_two_parts }
import ./helpers/samples {
  account, ann, april, back_tax, booking, city, day, dee, february, march, refund, state, verdict,
}
import ./till { RefundBalance }

test "a payment settles several lines, oldest first" {
  expect account(overcharged([refund(ann, february(8), 157)])).refunds
      .map(it => (it.amount, it.paid))
    == [(150, 150), (5, 5), (5, 2), (5, 0), (5, 0), (5, 0)]
}

fn balance(payer: Party, amount: Usd, since: Int) -> RefundBalance {
  RefundBalance { since: day(since), payer, amount, cash: amount }
}

test "with no payments, all of a refund is owed" {
  result = account(anns_book([]))
  expect result.refunds_owed == [balance(ann, 150, february(2))]
  expect result.back_taxes_owed.is_empty()
}

test "a payment lowers what's owed for its own authority alone" {
  book = Book { ..repaid_in_two_parts(), authorities: [state, city] }
  expect assess(book, day(february(28))).accounts.map(it => it.refunds_owed)
    == [[balance(ann, 50, february(2))], [balance(ann, 96, february(2))]]
  expect assess(book, day(april(30))).accounts.map(it => it.refunds_owed)
    == [[], [balance(ann, 96, february(2))]]
}

test "a payer has one balance, which dates from the oldest line that isn't paid in full" {
  expect account(overcharged([])).refunds_owed == [balance(ann, 175, february(2))]
  expect account(overcharged([refund(ann, february(8), 157)])).refunds_owed
    == [balance(ann, 18, february(4))]
}

test "a guest may owe and be owed at once" {
  result = account(dees_book())
  expect result.refunds_owed == [balance(dee, 150, april(24))]
  expect result.back_taxes_owed == [Balance { since: day(february(6)), payer: dee, amount: 20 }]
}

test "balances are in the order of their lines" {
  var book = anns_book([refund(:company("Acme Inc"), february(10), 20)])
  book.bookings.push(Booking { ..booking("Bob", "5", 1, none), paid_by: :company("Acme, Inc.") })
  expect account(book).refunds_owed
    == [balance(:company("Acme, Inc."), 130, 30), balance(ann, 150, february(2))]
}

test "a line that's paid in full doesn't keep its payer's place" {
  var book = overcharged([refund(ann, february(8), 157)])
  book.bookings.push(booking("Dee", "7", 5, none))
  expect account(book).refunds_owed
    == [balance(dee, 150, february(3)), balance(ann, 18, february(4))]
}

test "a person and a company with one name are paid separately" {
  var book = anns_book([refund(:company("Ann"), february(2), 150)])
  book.bookings.push(Booking { ..booking("Bob", "5", 4, none), paid_by: :company("Ann") })
  expect account(book).refunds_owed == [balance(ann, 150, february(2))]
}

test "a payment of a cent too much is refused, once it counts" {
  var book = repaid_in_two_parts()
  book.payments[0].amount = 50.01
  expect verdict(book, each(march(5), april(30)))
    == "payments[0]: amount is more than the 50.00 that was still owed on 2027-03-05"
  expect verdict(book, march(4)) == "ok"
}

test "a payment is refused before its line is due, and even before the first period" {
  on = each(february(1), -400)
  expect verdict(anns_book([refund(ann, on, 150)]))
    == "payments[0]: amount is more than the 0.00 that was still owed on {day(on)}"
}

test "the first payment that's too large is named, whatever its authority and kind" {
  for_state = refund(ann, march(5), 151)
  for_city = Payment { ..for_state, authority: "City" }
  book = Book { ..anns_book([for_city, for_state]), authorities: [state, city] }
  expect verdict(book)
    == "payments[0]: amount is more than the 96.00 that was still owed on 2027-03-05"
  expect verdict(anns_book([for_state, back_tax(ann, march(4), 1)]))
    == "payments[1]: amount is more than the 0.00 that was still owed on 2027-03-04"
}

test "back tax that's in tax_collected can't be paid again" {
  var book = dees_book()
  book.bookings[0].tax_collected = Map.of_pairs([("State", 40)])
  expect verdict(book)
    == "payments[0]: amount is more than the 20.00 that was still owed on 2027-03-03"
}

test "a refund can be paid on the day of night 30, but is refused if the guest leaves that day" {
  today = february(2)
  expect account(anns_book([]), today).refunds_owed == [balance(ann, 150, today)]

  var book = anns_book([refund(ann, today, 150)])
  expect verdict(book, today) == "ok"
  book.bookings[0].check_out = day(today)
  expect verdict(book, today)
    == "payments[0]: amount is more than the 0.00 that was still owed on 2027-02-02"
}

test "back tax is owed until that day's renewal is entered, and then can't be paid" {
  var book = dees_first_week()
  expect account(book, as_of: 11).back_taxes_owed
    == [Balance { since: day(11), payer: dee, amount: 35 }]

  book.bookings.push(booking("Dee", "7", 11, 16))
  expect account(book, as_of: 11).back_taxes_owed.is_empty()
  book.payments.push(back_tax(dee, 11, 35))
  expect verdict(book, as_of: 11)
    == "payments[0]: amount is more than the 0.00 that was still owed on 2027-01-11"
}
