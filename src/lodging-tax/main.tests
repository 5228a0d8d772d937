// These tests run the real main on a simulated machine.
import server/scenarios { CommandResult, run_command, start_command, write_file }

const example: [u8] = embed "../../examples/motel.json"

fn with_tool(scene: fn()) {
  scenarios.run(main, autostart: false, () => {
    write_file("motel.json", example)
    scene()
  })
}

fn expect_output(arguments: Str, expected: Str) {
  expect run_command(arguments) == CommandResult { stdout: expected }
}

// One of a book's fields, and its value. That's written by hand, so that the format is tested too.
type Field { name: Text, value: Text }

// Writes book.json, which is `base` with these fields.
fn write_book(fields: [Field], base: [u8] = `{}`) {
  var book = json.parse(base).root().tree()
  for field in fields {
    expect book.put(field.name, json.parse(field.value).root().tree())
  }

  write_file("book.json", book.json())
}

fn list_of(name: Str, items: [Str]) -> Field { Field { name, value: "[{items.join(", ")}]" } }

fn smallest_coin(value: Str) -> Field { Field { name: "smallest_coin", value } }

fn just_the_state() -> Field {
  state = `{"name": "State", "percent": 6.25, "filing": "monthly", "exemption": {`
    + `"after_nights": 30, "refunds_earlier_nights": true, `
    + `"honors_agreements": true, "counts_company_rooms": true}}`
  list_of("authorities", [state])
}

fn anns_booking(collected: Str) -> Field {
  booking = `{"guest": "Ann Lee", "room": "4", "check_in": "2027-01-04", `
    + `"rent": {"nightly": 80}, "tax_collected": {"State": `
    + collected
    + `}}`
  list_of("bookings", [booking])
}

fn refund_to_ann(amount: Str, on: Str = "2027-02-09") -> Text {
  `{"authority": "State", "payer": {"person": "ann lee"}, "kind": "refund", `
    + "\"on\": \"{on}\", \"amount\": {amount}}"
}

// Writes the example, with one refund to Ann.
fn write_example_with_refund(amount: Str) {
  write_book([list_of("payments", [refund_to_ann(amount)])], base: example)
}

test "the example's stays" with scenarios {
  with_tool(() => {
    expected = """
      As of the night of 2027-02-05

      State: stays that crossed the threshold or are still going
      Holder       First night  Last night  Nights  Threshold
      Ann Lee      2027-01-04   2027-02-05      33  crossed on 2027-02-02
      Acme Paving  2027-01-10   2027-02-05      27  3 nights to go
      Dee Park     2027-01-25   2027-02-05      12  18 nights to go
      Cy Webb      2027-01-28   2027-02-05       9  21 nights to go

      Town: stays that crossed the threshold or are still going
      Holder    First night  Last night  Nights  Threshold
      Ann Lee   2027-01-04   2027-02-05      33  12 nights to go
      Dee Park  2027-01-25   2027-02-05      12  33 nights to go
      Cy Webb   2027-01-28   2027-02-05       9  36 nights to go

      """
    expect_output("stays motel.json --as-of 2027-02-05", expected)
  })
}

test "the example's nights" with scenarios {
  with_tool(() => {
    expected = """
      As of the night of 2027-01-05

      State: nights
      Night       Room  Guest    Paid by    Rent   Tax  Collected  Refund  Status
      2027-01-04  4     Ann Lee  Joan Lee  50.00  3.13       3.13    0.00  taxable
      2027-01-05  4     Ann Lee  Joan Lee  50.00  3.12       3.12    0.00  taxable

      Town: nights
      Night       Room  Guest    Paid by    Rent   Tax  Collected  Refund  Status
      2027-01-04  4     Ann Lee  Joan Lee  50.00  2.00       2.00    0.00  taxable
      2027-01-05  4     Ann Lee  Joan Lee  50.00  2.00       2.00    0.00  taxable

      """
    expect_output("nights motel.json --as-of 2027-01-05", expected)
  })
}

test "the example's refunds" with scenarios {
  with_tool(() => {
    expected = """
      As of the night of 2027-02-28

      State: refunds
      Due         Payer        Amount  Nights  First night  Last night  Paid
      2027-02-02  Joan Lee      21.88       7  2027-01-04   2027-01-10  0.00
      2027-02-02  Ann Lee       71.89      23  2027-01-11   2027-02-02  0.00
      2027-02-08  Acme Paving  112.50      30  2027-01-10   2027-02-08  0.00

      State: tax to collect for broken agreements
      Due         Payer     Amount  Nights  First night  Last night  Paid
      2027-02-06  Dee Park   37.50      12  2027-01-25   2027-02-05  0.00

      Town: refunds
      None.

      """
    expect_output("refunds motel.json --as-of 2027-02-28", expected)
  })
}

test "what's owed in the example, once Ann has had part of her refund" with scenarios {
  with_tool(() => {
    write_example_with_refund("70")
    expected = """
      As of the night of 2027-02-28

      State: refunds to pay
      Since       Payer                  Amount
      2027-02-02  Joan Lee                21.88
      2027-02-02  Ann Lee                  1.89
      2027-02-08  Acme Paving (company)  112.50

      State: back tax to collect
      Since       Payer     Amount
      2027-02-06  Dee Park   37.50

      Town: refunds to pay
      None.

      Town: back tax to collect
      None.

      """
    expect_output("owed book.json --as-of 2027-02-28", expected)
    expect run_command("refunds book.json --as-of 2027-02-28").stdout
      .contains("Ann Lee       71.89      23  2027-01-11   2027-02-02  70.00\n")

    printed = json.parse(run_command("json book.json --as-of 2027-02-28").stdout)
    state = printed.at("accounts").item(0)
    expect state.at("refunds_owed").item(1).json()
      == `{"since":"2027-02-02","payer":{"person":"Ann Lee"},"amount":1.89,"cash":1.89}`
    expect state.at("back_taxes_owed").json()
      == `[{"since":"2027-02-06","payer":{"person":"Dee Park"},"amount":37.50}]`
  })
}

fn report_on_book(command: Str) -> Text {
  result = run_command("{command} book.json --as-of 2027-04-30")
  expect result.exit_code == 0 and result.stderr == ""
  result.stdout
}

fn expect_owed(refunds: Str, back_tax: Str = "None.") {
  expect report_on_book("owed")
    == "As of the night of 2027-04-30\n\n"
      + "State: refunds to pay\n{refunds}\n\nState: back tax to collect\n{back_tax}\n"
}

test "with a smallest coin, refunds to pay have a Cash column" with scenarios {
  with_tool(() => {
    write_book([just_the_state(), anns_booking("71.87"), smallest_coin("0.05")])
    refunds = """
      Since       Payer    Amount   Cash
      2027-02-02  Ann Lee   71.87  71.85
      """
    expect_owed(refunds)
    expect report_on_book("json").contains(`"amount":71.87,"cash":71.85}`)
  })
}

test "refunds to pay have a Cash column even if the smallest coin is a penny" with scenarios {
  with_tool(() => {
    write_book([just_the_state(), anns_booking("102.37"), smallest_coin("0.01")])
    refunds = """
      Since       Payer    Amount    Cash
      2027-02-02  Ann Lee  102.37  102.37
      """
    expect_owed(refunds)
  })
}

test "with no smallest coin, only the JSON has cash" with scenarios {
  with_tool(() => {
    write_book([just_the_state(), anns_booking("71.87")])
    refunds = """
      Since       Payer    Amount
      2027-02-02  Ann Lee   71.87
      """
    expect_owed(refunds)
    expect report_on_book("json").contains(`"amount":71.87,"cash":71.87}`)
  })
}

test "a row with no cash to pay is listed until it's paid" with scenarios {
  with_tool(() => {
    unpaid = [just_the_state(), anns_booking("71.87"), smallest_coin("0.05")]
    in_cash = refund_to_ann("71.85", on: "2027-02-03")
    by_check = refund_to_ann("0.02")
    write_book(unpaid + [list_of("payments", [in_cash])])
    refunds = """
      Since       Payer    Amount  Cash
      2027-02-02  Ann Lee    0.02  0.00
      """
    expect_owed(refunds)

    write_book(unpaid + [list_of("payments", [in_cash, by_check])])
    expect_owed("None.")
  })
}

test "back tax has no cash figure" with scenarios {
  with_tool(() => {
    booking = `{"guest": "Dee", "room": "7", "rent": {"nightly": 80.16}, `
      + `"check_in": "2027-01-25", "check_out": "2027-02-06"}`
    agreement = `{"signed_by": {"person": "Dee"}, "signed_on": "2027-01-25", `
      + `"check_in": "2027-01-25", "check_out": "2027-03-25"}`
    write_book([
      just_the_state(),
      list_of("bookings", [booking]),
      list_of("agreements", [agreement]),
      smallest_coin("0.05"),
    ])

    back_tax = """
      Since       Payer  Amount
      2027-02-06  Dee     60.12
      """
    expect_owed("None.", back_tax)
    expect report_on_book("json").contains(
      `"back_taxes_owed":[{"since":"2027-02-06","payer":{"person":"Dee"},"amount":60.12}]`
    )
  })
}

fn acmes_empty_room() -> Field {
  booking = `{"paid_by": {"company": "Acme"}, "room": "4", "check_in": "2027-01-04", `
    + `"rent": {"nightly": 80}}`
  list_of("bookings", [booking])
}

test "a company's empty room has a dash for its guest, and counts toward its stay" with scenarios {
  with_tool(() => {
    write_book([just_the_state(), acmes_empty_room()])
    expect report_on_book("nights").contains("\n2027-01-04  4     -      Acme     80.00  ")
    expect run_command("stays book.json --as-of 2027-02-01").stdout
      .ends_with("\nAcme    2027-01-04   2027-02-01      29  1 night to go\n")
  })
}

test "an authority with no exemption lists no stays" with scenarios {
  with_tool(() => {
    state = `{"name": "State", "percent": 6.25, "filing": "monthly"}`
    write_book([list_of("authorities", [state]), acmes_empty_room()])
    expect report_on_book("stays")
      .ends_with("State: stays that crossed the threshold or are still going\nNone.\n")
  })
}

test "the example's filings" with scenarios {
  with_tool(() => {
    expected = """
      As of the night of 2027-02-28

      State: filing periods
      From        To             Rent  Taxable rent  Charged  Credited  Taxable again  Tax due  Collected  Refunded
      2027-01-01  2027-01-31  3070.00       2720.00   170.02      0.00           0.00   170.02     170.02      0.00
      2027-02-01  2027-02-28  2490.00      -2120.00    36.25    206.27          37.50  -132.52      36.25    206.27

      State: payments and amounts to send
      From        To          Refunds paid  Back tax paid  Brought forward  To pay  Carried forward
      2027-01-01  2027-01-31          0.00           0.00             0.00  170.02             0.00
      2027-02-01  2027-02-28          0.00           0.00             0.00    0.00           132.52

      Town: filing periods
      From        To         Rent  Taxable rent  Charged  Credited  Taxable again  Tax due  Collected  Refunded
      2027-01-01  (open)  5560.00       5010.00   236.40      0.00           0.00   236.40     236.40      0.00

      Town: payments and amounts to send
      From        To      Refunds paid  Back tax paid  Brought forward  To pay  Carried forward
      2027-01-01  (open)          0.00           0.00             0.00  236.40             0.00

      """
    expect_output("filings motel.json --as-of 2027-02-28", expected)
  })
}

test "the filings show payments, and credit that's brought forward" with scenarios {
  with_tool(() => {
    write_example_with_refund("70")
    expected = """
      2027-02-01  2027-02-28         70.00           0.00             0.00    0.00           132.52
      2027-03-01  (open)              0.00           0.00           132.52    0.00           132.52
      """
    expect run_command("filings book.json --as-of 2027-03-01").stdout.contains(expected)
    expect run_command("json book.json --as-of 2027-03-01").stdout.contains(
      `"refunds_paid":70.00,"back_tax_paid":0.00,`
        + `"brought_forward":0.00,"to_pay":0.00,"carried_forward":132.52}`
    )
  })
}

test "the example's JSON has the amounts that `refunds` prints" with scenarios {
  with_tool(() => {
    printed = json.parse(run_command("json motel.json --as-of 2027-02-28").stdout)
    expect printed.at("accounts").item(0).at("refunds").item(0).json()
      == `{"payer":{"person":"Joan Lee"},"due_on":"2027-02-02","amount":21.88,"nights":7,`
        + `"first_night":"2027-01-04","last_night":"2027-01-10","paid":0.00}`
  })
}

// Returns why book.json is refused.
fn complaint() -> Text {
  result = run_command("filings book.json --as-of 2027-02-28")
  expect result.exit_code == 1 and result.stdout == ""
  result.stderr
}

// The same for the example, once `right` is mistyped as `wrong`.
fn complaint_about_typo(right: Str, wrong: Str) -> Text {
  write_file("book.json", example.replace(right, wrong))
  complaint()
}

test "a mistake in the book is reported with its place" with scenarios {
  with_tool(() => {
    expect complaint_about_typo(`"room": "7"`, `"room": "9"`)
      == "lodging-tax: bookings[4]: bookings[1] already has room 9 on 2027-01-25\n"
    expect complaint_about_typo("tax_collected", "tax_colected")
      .contains("line 23: tax_colected isn't allowed")
    expect complaint_about_typo("21.88", "21.875").contains("bookings[0].tax_collected")
    expect complaint_about_typo("21.88", "-21.88").contains("bookings[0].tax_collected")
    expect complaint_about_typo("6.25", "625").contains("authorities[0].percent")
    expect complaint_about_typo(`"after_nights": 45`, `"after_nights": 0`)
      .contains("must be at least 1")
  })
}

test "a mistake in a payment is reported with its place" with scenarios {
  with_tool(() => {
    write_example_with_refund(each("71.90", "1000000000"))
    expect complaint()
      == "lodging-tax: payments[0]: amount is more than the 71.89 that was still owed on 2027-02-09\n"
    write_example_with_refund("0.00")
    expect complaint() == "lodging-tax: payments[0]: amount must be more than zero\n"
    for amount in ["-1", "0.001", "1000000000.01"] {
      write_example_with_refund(amount)
      expect complaint().contains("payments[0].amount")
    }
  })
}

test "a coin that isn't one of the five is refused" with scenarios {
  with_tool(() => {
    for coin in ["0", "0.03", "5.00", "0.50", "-0.05"] {
      write_book([smallest_coin(coin)], base: example)
      expect complaint()
        == "lodging-tax: \"smallest_coin\": must be 0.01, 0.05, 0.10, 0.25 or 1.00\n"
    }

    for coin in ["0.051", "1e30", `"nickel"`, "true"] {
      write_book([smallest_coin(coin)], base: example)
      expect complaint().contains("smallest_coin")
    }
  })
}

// The state takes 6.25% and $2 a night until its `changes`, and Ann stays from January 4 to 8.
fn with_flat_tax(changes: [Str], as_of: Str = "2027-04-30") -> CommandResult {
  state = `{"name": "State", "percent": 6.25, "per_night": 2.00, `
    + `"filing": "monthly", "rate_changes": [`
    + changes.join(", ")
    + `]}`
  booking = `{"guest": "Ann", "room": "4", "check_in": "2027-01-04", `
    + `"check_out": "2027-01-08", "rent": {"nightly": 80}}`
  write_book([list_of("authorities", [state]), list_of("bookings", [booking])])
  run_command("json book.json --as-of {as_of}")
}

test "a rate change is refused if it doesn't say what becomes of a flat tax" with scenarios {
  with_tool(() => {
    as_of = each("2027-01-05", "2027-04-30")
    expect with_flat_tax([`{"on": "2027-01-06", "percent": 7}`], as_of) == CommandResult {
      exit_code: 1,
      stderr: "lodging-tax: authorities[0]: the rate change on 2027-01-06 needs per_night, "
        + "since the rate before it has a flat tax (write 0 to end that tax)\n",
    }
  })
}

test "a rate change may keep a flat tax, or end it with 0" with scenarios {
  with_tool(() => {
    kept = `{"on": "2027-01-06", "percent": 7, "per_night": 2.00}`
    ended = `{"on": "2027-01-06", "percent": 7, "per_night": 0}`
    later = `{"on": "2027-02-01", "percent": 8}`
    expect with_flat_tax([kept]).stdout.contains(`"tax_due":29.20,`)
    expect with_flat_tax([ended]).stdout.contains(`"tax_due":25.20,`)
    expect with_flat_tax([later, ended]).stdout.contains(`"tax_due":25.20,`)
  })
}

test "a missing file or a wrong option exits with 2" with scenarios {
  with_tool(() => {
    expect run_command("stays x")
      == CommandResult { exit_code: 2, stderr: "lodging-tax: \"x\": no such file or folder\n" }
    expect run_command("stays motel.json --as-of 2027-02-30").exit_code == 2
  })
}

test "a reader that goes away ends the tool with 141" with scenarios {
  with_tool(() => {
    process = start_command("nights motel.json --as-of 2027-02-28")
    process.close_output()
    expect process.wait_for_exit(1m) == 141
  })
}
