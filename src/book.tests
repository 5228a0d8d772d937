import ./helpers/samples { acme, acme_booking, agreement, ann, booking, refund }

test "names that differ only in case or spacing get the first spelling" {
  var book = Book {
    authorities: [],
    bookings: [
      acme_booking("Ann Lee", "4a", 1, 8),
      Booking { ..booking(" ann  LEE", "4A", 8, 15), paid_by: :company("ACME") },
      booking("Anne Lee", "5", 1, 2),
    ],
    agreements: [agreement(:person("ANN LEE"), 1, 40)],
  }

  book.unify_spellings()
  expect book.bookings == [
    acme_booking("Ann Lee", "4a", 1, 8),
    acme_booking("Ann Lee", "4a", 8, 15),
    booking("Anne Lee", "5", 1, 2),
  ]
  expect book.agreements[0].signed_by == :person("Ann Lee")
}

test "a payment's payer gets the bookings' spelling" {
  var book = Book {
    authorities: [],
    bookings: [booking("José Peña", "4", 1, 8), acme_booking("Bob", "5", 1, 8)],
    payments: [refund(:person("jose  pena"), 9, 5), refund(:company("A.C.M.E."), 9, 5)],
  }

  book.unify_spellings()
  expect book.payments == [refund(:person("José Peña"), 9, 5), refund(acme, 9, 5)]
}

test "a person who pays for a guest's room doesn't hold it" {
  gift = Booking { ..booking("Ann", "4", 1, 8), paid_by: :person("Mom") }
  expect gift.payer() == :person("Mom")
  expect gift.holders() == [ann]
  expect acme_booking("Ann", "4", 1, 8).holders() == [ann, acme]
}
