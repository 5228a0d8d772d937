// Sets payments against the lines that have fallen due. Each function is given the lines and the
// payments of just one authority and kind, both in order of date, so nothing can be set off.
import ./book { Party }
import ./money { Usd }
import ./payments { NumberedPayment }
import ./settlements { Settlement }

// Shares each payer's payments among their lines, oldest first.
pub fn with_paid(take lines: List<Settlement>, payments: [NumberedPayment]) -> List<Settlement> {
  var unspent = Map<Party, Usd>()
  for it in payments {
    unspent.get_or_insert(it.payment.payer, 0) += it.payment.amount
  }

  for edit line in lines {
    edit left = unspent.get_or_insert(line.payer, 0)
    line.paid = min(left, line.amount)
    left -= line.paid
  }

  lines
}
