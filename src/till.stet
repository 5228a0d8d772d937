// Says what to count out for a refund that's paid in cash.
import json { Json }
import time { Date }
import ./book { Party }
import ./ledger { Balance }
import ./money { Coin, Usd }

// What's outstanding to one payer, with how much of it the till can pay.
pub data RefundBalance {
  since: Date,  // when their oldest line that isn't paid in full fell due
  payer: Party,
  amount: Usd,
  cash: Usd,
}

pub RefundBalance is Json

const penny: Coin = 0.01

// With no `smallest_coin`, the till pays to the cent.
pub fn with_cash(balances: [Balance], smallest_coin: Coin?) -> List<RefundBalance> {
  proved require every balance in balances { balance.amount >= 0 }

  claim without_cash(result) == balances and are_in_coins(result, smallest_coin)

  coin = smallest_coin else penny
  balances.map(balance => {
    Balance { since, payer, amount } = balance
    RefundBalance { since, payer, amount, cash: money.in_coins(amount, coin) }
  })
}

// Whether each row's cash is whole coins, is never more than is owed, and leaves less than a coin.
pub spec fn are_in_coins(rows: [RefundBalance], smallest_coin: Coin?) -> Bool {
  coin = smallest_coin else return every row in rows { 0 <= row.cash and row.cash == row.amount }
  every row in rows {
    row.cash.units % coin.units == 0 and 0 <= row.cash <= row.amount < row.cash + coin
  }
}

pub spec fn without_cash(rows: [RefundBalance]) -> [Balance] {
  rows.map(row => Balance { since: row.since, payer: row.payer, amount: row.amount })
}
