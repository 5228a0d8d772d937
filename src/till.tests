import ../lodging_tax { assess }
import ./book { Book, Payment }
import ./helpers/books { anns_book, anns_cash_book }
import ./helpers/cashiers { Cashier }
import ./helpers/motels { Motel, last_offset }
import ./helpers/samples { account, ann, april, city, day, february, refund, state, verdict }
import ./money { Amount }

fn amounts_and_cash(book: Book) -> List<(Usd, Usd)> {
  account(book).refunds_owed.map(row => (row.amount, row.cash))
}

fn cash_for(collected: Amount, smallest_coin: Coin) -> Usd {
  [row] =
    account(anns_cash_book(collected, smallest_coin)).refunds_owed else panic("Ann has one row")
  expect (row.since, row.payer, row.amount) == (day(february(2)), ann, collected)
  row.cash
}

test cash_for {
  71.87, 0.05  => 71.85
  71.86, 0.05  => 71.85
  71.85, 0.05  => 71.85
  71.81, 0.05  => 71.80
  102.37, 0.25 => 102.25
  102.35, 0.10 => 102.30
  102.50, 1.00 => 102.00
  102.37, 0.01 => 102.37
}

test "cash isn't rounded up to a nearer coin, since that much couldn't be paid" {
  expect cash_for(each(71.88, 71.89), 0.05) == 71.85
  expect cash_for(0.99, 1.00) == 0
  expect verdict(Book {
    ..anns_cash_book(71.89, 0.05),
    payments: [refund(ann, february(3), 71.90)],
  }) == "payments[0]: amount is more than the 71.89 that was still owed on 2027-02-03"
}

test "with no smallest coin, cash is the whole amount" {
  expect amounts_and_cash(anns_cash_book(71.87, none)) == [(71.87, 71.87)]
}

test "the cents that the till can't pay stay owed, and may be paid in another way" {
  var book = anns_cash_book(71.87, 0.05)
  book.payments.push(refund(ann, february(3), 71.85))
  expect amounts_and_cash(book) == [(0.02, 0)]
  book.payments.push(refund(ann, february(9), 0.02))
  expect amounts_and_cash(book).is_empty()
}

test "a row's cash is rounded once, and not line by line" {
  var book = anns_cash_book(175.35, 0.05)
  book.bookings[0].rent = :nightly(80.16)
  book.bookings[0].check_out = day(february(8))
  expect account(book).refunds.map(line => line.amount) == [150.30, 5.01, 5.01, 5.01, 5.01, 5.01]
  expect amounts_and_cash(book) == [(175.35, 175.35)]
}

test "each authority's cash is rounded by itself" {
  var book = Book { ..anns_book([]), authorities: [state, city], smallest_coin: 0.05 }
  book.bookings[0].tax_collected = Map.of_pairs([("State", 102.01), ("City", 60.06)])
  expect assess(book, day(april(30))).accounts.map(it => it.refunds_owed.map(row => row.cash))
    == [[102.00], [60.05]]
}

test "the smallest coin changes no figure but Cash" (motel: Motel, cashier: Cashier) {
  book = cashier.pay(motel, motel.book())
  var result = motel.account(book)
  for edit row in result.refunds_owed { row.cash = row.amount }
  expect result == motel.account(Book { ..book, smallest_coin: none })
}

test "each row's cash is accepted as a payment, and leaves none to pay" (motel: Motel) {
  var book = motel.book()
  rows = motel.account(book).refunds_owed.filter(row => row.cash > 0)
  book.payments = rows.map(row => Payment {
    on: motel.date(last_offset),
    authority: "State",
    payer: row.payer,
    kind: :refund,
    amount: row.cash,
  })

  expect motel.account(book).refunds_owed.all(row => row.cash == 0)
}
