import ./helpers/samples { acme, acme_booking, agreement, ann, booking, refund }

test "names that differ only in case or spacing get the first spelling" {
  var book = Book {
    authorities: [],
    bookings: [
      acme_booking("Ann Lee", "4a", 1, 8),
      Booking { ..booking(" ann  LEE", "4A", 8, 15), paid_by: :company("ACME") },
      booking("Anne Lee", "5", 1, 2),
    ],
    agreements: [agreement(:person("ANN LEE"), 1, 40)],
  }

  book.unify_spellings()
  expect book.bookings == [
    acme_booking("Ann Lee", "4a", 1, 8),
    acme_booking("Ann Lee", "4a", 8, 15),
    booking("Anne Lee", "5", 1, 2),
  ]
  expect book.agreements[0].signed_by == :person("Ann Lee")
}

test "a payment's payer gets the bookings' spelling" {
  var book = Book {
    authorities: [],
    bookings: [booking("José Peña", "4", 1, 8), acme_booking("Bob", "5", 1, 8)],
    payments: [refund(:person("jose  pena"), 9, 5), refund(:company("A.C.M.E."), 9, 5)],
  }

  book.unify_spellings()
  expect book.payments == [refund(:person("José Peña"), 9, 5), refund(acme, 9, 5)]
}

test "a person who pays for a guest's room doesn't hold it" {
  gift = Booking { ..booking("Ann", "4", 1, 8), paid_by: :person("Mom") }
  expect gift.payer() == :person("Mom")
  expect gift.holders() == [ann]
  expect acme_booking("Ann", "4", 1, 8).holders() == [ann, acme]
}

fn are_one_guest(first: Str, second: Str) -> Bool {
  bookings: List<Booking> = [booking(first, "4", 1, 2), booking(second, "4", 2, 3)]
  respelled(bookings, [], []).0[1].guest == first
}

test "any accent on a Latin or Greek letter is ignored, in either case" {
  (accented, plain) = each(
    ("Nguyễn Thị Đặng", "nguyen thi dang"),
    ("İPEK ÇAĞLAR", "Ipek Caglar"),
    ("Łukasz Søren Ħili Ŧ", "LUKASZ SOREN HILI T"),
    ("Ǿ Ǣ", "O Æ"),
    ("Μαρία", "Μαρια"),
    ("Zoë Иван", "Zoe Иван"),
  )

  expect are_one_guest(accented, plain) and are_one_guest(plain, accented)
}

test "other letters, digits and the marks of other scripts all count" {
  (first, second) = each(
    ("Андрей", "Андреи"),
    ("Ann Андрей", "Ann Андреи"),
    ("Ann-й", "Ann-и"),
    ("Μαρία Андрей", "Μαρία Андреи"),
    ("かとう", "がとう"),
    ("ユーキ", "ユキ"),
    ("عَلي", "علي"),
    ("कमल", "कमला"),
    ("कमल-", "कमल-\u{93E}"),
    ("Crew #1", "Crew #2"),
    ("Cæsar", "Casar"),
    ("Cæsar", "Caesar"),
    ("Пётр", "Петр"),
  )

  expect not are_one_guest(first, second)
}

test "a name that's all symbols is matched without its spaces, but with those symbols" {
  expect are_one_guest("? ?", "??")
  expect not are_one_guest("??", "?")
  expect not are_one_guest("≠", "≮")
  expect not are_one_guest("#\u{FE0F}\u{20E3}", "*\u{FE0F}\u{20E3}")
}

test "ı and Greek accents still tell rooms apart" {
  (first, second) = each(("Kır", "Kir"), ("Ήρα", "Ηρα"))
  bookings: List<Booking> = [booking("Ann", first, 1, 2), booking("Bob", second, 1, 2)]
  expect respelled(bookings, [], []).0 == bookings
}
