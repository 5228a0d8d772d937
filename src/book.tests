import ./samples { acme, agreement, booking }

test "names that differ only in case or spacing get the first spelling" {
  var book = Book {
    authorities: [],
    bookings: [
      acme("Ann Lee", "4a", 1, 8),
      Booking { ..booking(" ann  LEE", "4A", 8, 15), paid_by: :company("ACME") },
      booking("Anne Lee", "5", 1, 2),
    ],
    agreements: [agreement(:person("ANN LEE"), 1, 40)],
  }

  book.unify_spellings()
  expect book.bookings
    == [acme("Ann Lee", "4a", 1, 8), acme("Ann Lee", "4a", 8, 15), booking("Anne Lee", "5", 1, 2)]
  expect book.agreements[0].signed_by == :person("Ann Lee")
}

test "a person who pays for a guest's room doesn't hold it" {
  gift = Booking { ..booking("Ann", "4", 1, 8), paid_by: :person("Mom") }
  expect gift.payer() == :person("Mom")
  expect gift.holders() == [:person("Ann")]
  expect acme("Ann", "4", 1, 8).holders() == [:person("Ann"), :company("Acme")]
}
