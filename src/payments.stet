// Says which of the book's payments count, and in what order they're taken.
import time { Date }
import ./book { Payment, PaymentKind }

pub data NumberedPayment {
  payment: Payment,
  position: Size,  // in the book
}

// Returns the payments by date, and then in the book's order.
pub fn in_turn(payments: [Payment]) -> List<NumberedPayment> {
  var numbered = List.filled_by(payments.size, position => NumberedPayment {
    payment: payments[position],
    position,
  })

  numbered.sort_by(it => it.payment.on)
  numbered
}

// Returns one authority's payments of one kind up to `as_of`, in turn.
pub fn counted(
  payments: [Payment],
  authority: Str,
  kind: PaymentKind,
  as_of: Date,
) -> List<NumberedPayment> {
  in_turn(payments).filter(
    it => it.payment.authority == authority and it.payment.kind == kind and it.payment.on <= as_of
  )
}
