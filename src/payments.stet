// Puts the book's payments in the order in which they're taken.
import ./book { Payment }

pub data NumberedPayment {
  payment: Payment,
  position: Size,  // in the book
}

// Returns the payments by date, and then in the book's order.
pub fn in_turn(payments: [Payment]) -> List<NumberedPayment> {
  var numbered = List.filled_by(payments.size, position => NumberedPayment {
    payment: payments[position],
    position,
  })

  numbered.sort_by(it => it.payment.on)
  numbered
}
