// Lays out an assessment as plain-text tables, one for each authority.
import lodging_tax { Account, Assessment, Filing, Outcome, Party, Settlement, Status, Usd }
import printf
import time { Date }
import unicode { Align }

// Leaves out the stays that ended short of the threshold, which are most of a motel's.
pub fn stays(assessment: Assessment) -> Text {
  for_each_authority(assessment, account => {
    notable = account.stays.filter(stay => stay.outcome is not :fell_short)
    section(
      "{account.authority}: stays that crossed the threshold or are still going",
      [left("Holder"), left("First night"), left("Last night"), right("Nights"), left("Threshold")],
      notable.map(stay => [
        stay.holder.name(),
        "{stay.first_night}",
        "{stay.last_night}",
        "{stay.nights}",
        outcome_text(stay.outcome),
      ]),
    )
  })
}

pub fn nights(assessment: Assessment) -> Text {
  for_each_authority(
    assessment,
    account => section(
      "{account.authority}: nights",
      [
        left("Night"),
        left("Room"),
        left("Guest"),
        left("Paid by"),
        right("Rent"),
        right("Tax"),
        right("Collected"),
        right("Refund"),
        left("Status"),
      ],
      account.nights.sorted_by(taxed => taxed.night.date).map(taxed => [
        "{taxed.night.date}",
        taxed.night.room,
        taxed.night.guest else "-",
        taxed.night.payer.name(),
        "{taxed.night.rent}",
        "{taxed.tax}",
        "{taxed.collected}",
        "{taxed.refund}",
        status_text(taxed.status),
      ]),
    ),
  )
}

pub fn refunds(assessment: Assessment) -> Text {
  for_each_authority(assessment, account => {
    owed = settlement_section("{account.authority}: refunds", account.refunds)
    if account.back_taxes.is_empty() { return owed }

    owed
      + "\n"
      + settlement_section(
        "{account.authority}: tax to collect for broken agreements",
        account.back_taxes,
      )
  })
}

pub fn owed(assessment: Assessment, shows_cash: Bool) -> Text {
  for_each_authority(assessment, account => {
    refunds = account.refunds_owed.map(row => {
      var cells = balance_cells(row.since, row.payer, row.amount)
      if shows_cash { cells.push("{row.cash}") }
      cells
    })

    back_taxes = account.back_taxes_owed.map(row => balance_cells(row.since, row.payer, row.amount))
    balance_section("{account.authority}: refunds to pay", refunds, shows_cash)
      + "\n"
      + balance_section("{account.authority}: back tax to collect", back_taxes, shows_cash: false)
  })
}

pub fn filings(assessment: Assessment) -> Text {
  for_each_authority(assessment, account => {
    totals_section(account, assessment.as_of) + "\n" + payments_section(account, assessment.as_of)
  })
}

fn totals_section(account: Account, as_of: Date) -> Text {
  section(
    "{account.authority}: filing periods",
    [
      left("From"),
      left("To"),
      right("Rent"),
      right("Taxable rent"),
      right("Charged"),
      right("Credited"),
      right("Taxable again"),
      right("Tax due"),
      right("Collected"),
      right("Refunded"),
    ],
    account.filings.map(filing => [
      "{filing.first_day}",
      end_text(filing, as_of),
      "{filing.rent}",
      "{filing.taxable_rent}",
      "{filing.charged}",
      "{filing.credited}",
      "{filing.taxable_again}",
      "{filing.tax_due}",
      "{filing.collected}",
      "{filing.refunded}",
    ]),
  )
}

fn payments_section(account: Account, as_of: Date) -> Text {
  section(
    "{account.authority}: payments and amounts to send",
    [
      left("From"),
      left("To"),
      right("Refunds paid"),
      right("Back tax paid"),
      right("Brought forward"),
      right("To pay"),
      right("Carried forward"),
    ],
    account.filings.map(filing => [
      "{filing.first_day}",
      end_text(filing, as_of),
      "{filing.refunds_paid}",
      "{filing.back_tax_paid}",
      "{filing.brought_forward}",
      "{filing.to_pay}",
      "{filing.carried_forward}",
    ]),
  )
}

fn end_text(filing: Filing, as_of: Date) -> Text {
  if filing.last_day <= as_of { "{filing.last_day}" } else { "(open)" }
}

fn settlement_section(title: Str, settlements: [Settlement]) -> Text {
  section(
    title,
    [
      left("Due"),
      left("Payer"),
      right("Amount"),
      right("Nights"),
      left("First night"),
      left("Last night"),
      right("Paid"),
    ],
    settlements.map(settlement => [
      "{settlement.due_on}",
      settlement.payer.name(),
      "{settlement.amount}",
      "{settlement.nights}",
      "{settlement.first_night}",
      "{settlement.last_night}",
      "{settlement.paid}",
    ]),
  )
}

fn balance_section(title: Str, take rows: List<List<Text>>, shows_cash: Bool) -> Text {
  var columns: List<Column> = [left("Since"), left("Payer"), right("Amount")]
  if shows_cash { columns.push(right("Cash")) }
  section(title, columns, rows)
}

fn balance_cells(since: Date, payer: Party, amount: Usd) -> List<Text> {
  ["{since}", party_text(payer), "{amount}"]
}

table party_text(party: Party) -> Text {
  :person(name)  => name
  :company(name) => "{name} (company)"
}

table outcome_text(outcome: Outcome) -> Text {
  :crossed(on)         => "crossed on {on}"
  :nights_to_go(count) => "{count.with_noun("night", "nights")} to go"
  :fell_short          => "fell short"
}

table status_text(status: Status) -> Text {
  :taxable                 => "taxable"
  :refundable(since)       => "refundable since {since}"
  :exempt                  => "exempt"
  :exempt_for_now          => "exempt for now, by agreement"
  :exempt_as_agreed(since) => "exempt by agreement, confirmed on {since}"
  :taxable_again(since)    => "taxable again since {since}"
}

fn for_each_authority(assessment: Assessment, describe: fn(Account) -> Text) -> Text {
  "As of the night of {assessment.as_of}\n\n" + assessment.accounts.map(describe).join("\n")
}

type Column { heading: Text, align: Align }

fn left(heading: Str) -> Column { Column { heading, align: :left } }
fn right(heading: Str) -> Column { Column { heading, align: :right } }

fn section(title: Str, columns: [Column], take rows: List<List<Text>>) -> Text {
  safe_title = printf.replace_control_chars(title)
  if rows.is_empty() { return "{safe_title}\nNone.\n" }

  rows.insert(0, columns.map(column => column.heading))
  "{safe_title}\n" + unicode.format_table(rows, columns.map(column => column.align))
}
