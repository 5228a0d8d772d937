// Says which of the book's payments count, and in what order they're taken.
import time { Date }
import ./book { Party, Payment, PaymentKind }
import ./money { Usd }

pub data NumberedPayment {
  payment: Payment,
  position: Size,  // in the book
}

// Whether they're in order of date and then of position, with none repeated.
pub spec fn are_by_date(payments: [NumberedPayment]) -> Bool {
  every later in 0..payments.size {
    every earlier in 0..later {
      payments[earlier].payment.on < payments[later].payment.on
        or (payments[earlier].payment.on == payments[later].payment.on
          and payments[earlier].position < payments[later].position)
    }
  }
}

pub spec fn paid_in_all(payments: [NumberedPayment], payer: Party) -> Usd {
  payments.sum(it => if it.payment.payer == payer { it.payment.amount } else { 0 })
}

pub spec fn paid_through(payments: [NumberedPayment], payer: Party, date: Date) -> Usd {
  payments.sum(it => if it.payment.payer == payer and it.payment.on <= date {
    it.payment.amount
  } else {
    0
  })
}

// Returns the payments by date, and then in the book's order.
pub fn by_date(payments: [Payment]) -> List<NumberedPayment> {
  claim are_by_date(result)
  claim every it in result { payments.get(it.position) == it.payment }
  claim every position in 0..payments.size {
    any it in result { it.position == position }
  }

  var numbered = List.filled_by(payments.size, position => NumberedPayment {
    payment: payments[position],
    position,
  })

  numbered.sort_by(it => it.payment.on)
  numbered
}

// Returns one authority's payments of one kind up to `as_of`, in that same order.
pub fn counted(
  payments: [Payment],
  authority: Str,
  kind: PaymentKind,
  as_of: Date,
) -> List<NumberedPayment> {
  claim are_by_date(result)
  claim every it in result { payments.get(it.position) == it.payment }
  claim every position, payment in payments {
    (any it in result { it.position == position })
      == (payment.authority == authority and payment.kind == kind and payment.on <= as_of)
  }

  by_date(payments).filter(
    it => it.payment.authority == authority and it.payment.kind == kind and it.payment.on <= as_of
  )
}
