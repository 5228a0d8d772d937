// Says what to count out for a refund that's paid in cash.
import json { Json }
import time { Date }
import ./book { Party }
import ./ledger { Balance }
import ./money { Coin, Usd }

// What's outstanding to one payer, with how much of it the till can pay.
pub data RefundBalance {
  since: Date,  // when their oldest line that isn't paid in full fell due
  payer: Party,
  amount: Usd,
  cash: Usd,
}

pub RefundBalance is Json

pub fn with_cash(balances: [Balance], coin: Coin) -> List<RefundBalance> {
  balances.map(balance => {
    Balance { since, payer, amount } = balance
    RefundBalance { since, payer, amount, cash: money.in_coins(amount, coin) }
  })
}

pub spec fn without_cash(rows: [RefundBalance]) -> [Balance] {
  rows.map(row => Balance { since: row.since, payer: row.payer, amount: row.amount })
}
