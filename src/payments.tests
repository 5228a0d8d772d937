// Examples of payments, through the whole library. A night's state tax is $5.
import ./authority { Authority }
import ./book { Book, Booking, Party }
import ../lodging_tax { Account, assess }
import ./samples { agreement, day, refund }

const state = Authority { ..samples.state, percent: 6.25 }
const ann: Party = :person("Ann Lee")
const dee: Party = :person("Dee")

fn february(date: Int) -> Int { 31 + date }
fn march(date: Int) -> Int { 59 + date }
fn april(date: Int) -> Int { 90 + date }

// Each guest has a room of their own.
fn stay(guest: Str, check_in: Int, check_out: Int? = none) -> Booking {
  Booking {
    guest,
    room: guest,
    check_in: day(check_in),
    check_out: check_out.map(day),
    rent: :nightly(80),
  }
}

// $150 falls due to Ann on February 2.
fn anns_book(payments: List<Payment>) -> Book {
  Book { authorities: [state], bookings: [stay("Ann Lee", 4)], payments }
}

fn repaid_in_two_parts() -> Book {
  anns_book([refund(:person("ann  lee"), march(5), 50), refund(ann, february(2), 100)])
}

// The desk went on taking Ann's tax, so $5 more falls due on each of February 3 to 7.
fn overcharged(payments: List<Payment>) -> Book {
  booking = Booking {
    ..stay("Ann Lee", 4, february(8)),
    tax_collected: Map.of_pairs([("State", 175)]),
  }

  Book { authorities: [state], bookings: [booking], payments }
}

// Dee owes $60 from February 6, and pays $40 of it. Then $150 falls due to her on April 24.
fn dees_book() -> Book {
  Book {
    authorities: [state],
    bookings: [stay("Dee", 25, february(6)), stay("Dee", march(26))],
    agreements: [agreement(dee, 25, march(25))],
    payments: [Payment { ..refund(dee, march(3), 40), kind: :back_tax }],
  }
}

fn account(book: Book, as_of: Int = april(30)) -> Account { assess(book, day(as_of)).accounts[0] }

test "a line is paid in parts, and a payment counts from its date" {
  (as_of, paid) = each(
    (february(2), "100.00"),
    (february(28), "100.00"),
    (march(4), "100.00"),
    (march(5), "150.00"),
    (april(30), "150.00"),
  )
  expect account(repaid_in_two_parts(), as_of).refunds.map(it => (it.payer, it.amount, "{it.paid}"))
    == [(ann, 150, paid)]
}

test "a payment settles several lines, oldest first" {
  expect account(overcharged([refund(ann, february(8), 157)])).refunds
      .map(it => (it.amount, it.paid))
    == [(150, 150), (5, 5), (5, 2), (5, 0), (5, 0), (5, 0)]
}

test "back tax that's paid settles no refund" {
  result = account(dees_book())
  expect result.back_taxes.map(it => (it.amount, it.paid)) == [(60, 40)]
  expect result.refunds.map(it => (it.amount, it.paid)) == [(150, 0)]
}
