import ../lodging_tax { assess }
import ./authority { Authority }
import ./book { Book, Booking, Name, Party }
import ./helpers/motels { Motel }
import ./helpers/samples { account, book_for, booking, day, state, total_tax, verdict }

fn unified(bookings: [Booking]) -> List<Booking> {
  var book = book_for(state, bookings)
  book.unify_spellings()
  book.bookings
}

fn are_one_guest(first: Str, second: Str) -> Bool {
  unified([booking(first, "4", 1, 2), booking(second, "4", 2, 3)])[1].guest == first
}

test "any accent on a Latin or Greek letter is ignored, in either case" {
  (accented, plain) = each(
    ("Nguyễn Thị Đặng", "nguyen thi dang"),
    ("İPEK ÇAĞLAR", "Ipek Caglar"),
    ("Łukasz Søren Ħili Ŧ", "LUKASZ SOREN HILI T"),
    ("Ǿ Ǣ", "O Æ"),
    ("Μαρία", "Μαρια"),
    ("Zoë Иван", "Zoe Иван"),
  )

  expect are_one_guest(accented, plain) and are_one_guest(plain, accented)
}

test "other letters, digits and the marks of other scripts all count" {
  (first, second) = each(
    ("Андрей", "Андреи"),
    ("Ann Андрей", "Ann Андреи"),
    ("Ann-й", "Ann-и"),
    ("Μαρία Андрей", "Μαρία Андреи"),
    ("かとう", "がとう"),
    ("ユーキ", "ユキ"),
    ("عَلي", "علي"),
    ("कमल", "कमला"),
    ("कमल-", "कमल-\u{93E}"),
    ("Crew #1", "Crew #2"),
    ("Cæsar", "Casar"),
    ("Cæsar", "Caesar"),
    ("Пётр", "Петр"),
  )

  expect not are_one_guest(first, second)
}

test "a name that's all symbols is matched without its spaces, but with those symbols" {
  expect are_one_guest("? ?", "??")
  expect not are_one_guest("??", "?")
  expect not are_one_guest("≠", "≮")
  expect not are_one_guest("#\u{FE0F}\u{20E3}", "*\u{FE0F}\u{20E3}")
}

test "ı and Greek accents still tell rooms apart" {
  (first, second) = each(("Kır", "Kir"), ("Ήρα", "Ηρα"))
  bookings: List<Booking> = [booking("Ann", first, 1, 2), booking("Bob", second, 1, 2)]
  expect unified(bookings) == bookings
}

fn chars_in(category: Str) -> List<Char> {
  ranges = unicode.category_ranges(category) else panic("that's a category")
  var chars = List<Char>()
  for range in ranges.chunks(2) {
    for code in range[0]..=range[1] { chars.push(Char.of(u32(code)) else panic("that's a char")) }
  }

  chars
}

// All of Unicode's punctuation and symbols, and two apostrophes that it counts as letters.
const signs: List<Char> = chars_in("P") + chars_in("S") + "ʻʼ".char_list()

test "every sign is ignored, even a musical note, which comes apart into a sign and a mark" {
  for sign in signs {
    expect loose_key("b{sign}ob") == loose_key("bob")
    expect loose_key("र{sign}मा") == loose_key("रमा")
  }
}

const cased_letters: List<Char> = chars_in("Ll") + chars_in("Lu") + chars_in("Lt")

test "every letter matches itself in either case" {
  for letter in cased_letters {
    name = "a{letter}"
    expect loose_key(unicode.upper(name)) == loose_key(name)
    expect loose_key(unicode.lower(name)) == loose_key(name)
  }
}

test "every Greek letter matches its capital with no accents, which is how capitals are written" {
  for letter in cased_letters.filter(it => unicode.script(it) is :greek) {
    parts = unicode.nfd(unicode.upper("ν{letter}")).char_list()
    capitals = Text.from_chars(parts.filter(it => unicode.is_letter(it)))
    expect loose_key("ν{letter}") == loose_key(capitals)
  }
}

test "a renewal under another spelling doesn't break the stay" {
  renewed: List<Booking> = [booking("Ann Lee", "4", 1, 20), booking("ann  LEE", "9", 20, 41)]
  expect account(book_for(state, renewed)).refunds.map(it => (it.payer, it.amount))
    == [(:person("Ann Lee"), 150)]
}

test "a renewal keeps the stay with a space added, left out or pasted in from elsewhere" {
  spelling = each("Ann DeLuca", "Ann\u{A0}De Luca", "Ann De\u{3000}Luca", "Ann De Luca\u{200B}")
  renewed: List<Booking> = [booking("Ann De Luca", "4", 1, 20), booking(spelling, "4", 20, 41)]
  expect account(book_for(state, renewed)).refunds.map(it => (it.payer, it.amount))
    == [(:person("Ann De Luca"), 150)]
}

// Twenty nights in room 4, and then twenty more.
fn renewed_as(first: Str, second: Str) -> List<Booking> {
  [booking(first, "4", 1, 21), booking(second, "4", 21, 41)]
}

test "a renewal with other punctuation or accents keeps the stay" {
  (first, second) =
    each(("Pat O'Neil", "Pat O’Neil"), ("José Peña", "Jose Pena"), ("Mary-Jo Lee", "Mary Jo Lee"))

  result = account(book_for(state, renewed_as(first, second)))
  expect result.stays.map(it => it.nights) == [40]
  expect result.refunds.map(it => (it.payer, it.amount, it.due_on))
    == [(:person(first), 150, day(30))]
}

test "a Turkish or Greek name that's renewed in capitals keeps its stay" {
  (first, second) = each(
    ("Ayşe Yılmaz", "AYŞE YILMAZ"),
    ("Ayşe Yılmaz", "Ayse Yilmaz"),
    ("Νίκος Παππάς", "ΝΙΚΟΣ ΠΑΠΠΑΣ"),
  )

  bookings: List<Booking> = [booking(first, "4", 4, 25), booking(second, "4", 25, 46)]
  result = account(book_for(state, bookings))
  expect result.stays.map(it => it.nights) == [42]
  expect result.refunds.map(it => (it.payer, it.amount, it.due_on))
    == [(:person(first), 150, day(33))]
  expect total_tax(result) == 0
}

test "a company's stay goes on when its name is punctuated another way" {
  var bookings = renewed_as("Bob", "Cy")
  bookings[0].paid_by = :company("Acme Paving, Inc.")
  bookings[1].paid_by = :company("Acme Paving Inc")
  result = account(book_for(state, bookings))
  expect result.stays.filter(it => it.holder is :company(_)).map(it => it.nights) == [40]
  expect result.refunds.map(it => (it.payer, it.amount, it.due_on))
    == [(:company("Acme Paving, Inc."), 150, day(30))]
}

test "marks in other scripts tell guests apart, and so do symbols that are a whole name" {
  (first, second) = each(("रमा", "रीमा"), ("?", "-"))
  result = account(book_for(state, renewed_as(first, second)))
  expect result.stays.map(it => it.nights) == [20, 20]
  expect result.refunds.is_empty()
}

test "punctuation tells rooms apart, and authorities" {
  book = Book {
    authorities: [Authority { ..state, name: "St. Paul" }, Authority { ..state, name: "St Paul" }],
    bookings: [booking("Ann", "1-12", 1, 2), booking("Bob", "11-2", 1, 2)],
  }

  expect assess(book, day(120)).accounts.map(it => it.authority) == ["St. Paul", "St Paul"]
  expect assess(book, day(120)).accounts[0].nights.map(it => it.night.room) == ["1-12", "11-2"]
}

fn two_nights_in(anns_room: Str, bobs_room: Str) -> Book {
  book_for(state, [booking("Ann", anns_room, 4, 6), booking("Bob", bobs_room, 4, 6)])
}

test "a leading zero tells rooms apart, but case and spaces don't" {
  expect total_tax(account(two_nights_in("4", "04"))) == 20
  expect verdict(two_nights_in("4a", "4 A"))
    == "bookings[1]: bookings[0] already has room 4a on 2027-01-04"
}

// Spaces of all widths, and marks that come along unseen when a name is pasted.
const gaps: List<Char> = " \t\n\u{B}\u{85}\u{A0}\u{2009}\u{2028}\u{202F}\u{3000}".char_list()
  + "\u{AD}\u{200B}\u{200E}\u{202A}\u{2060}\u{FEFF}".char_list()

type Spacing { gap: u8, at: u8, is_upper: Bool }

fn Spacing.applied_to(self, name: Name) -> Text {
  var letters = (if @is_upper { name.upper_ascii() } else { name }).char_list()
  letters.insert(Int(@at) % (letters.size + 1), gaps[Int(@gap) % gaps.size])
  Text.from_chars(letters)
}

type AccentCode = Int where 0x300 <= it <= 0x33F

// Something to type after one of a name's letters.
type Ornament = sign(u16) | accent(AccentCode)
type Flourish { at: u8, ornaments: List<Ornament>, is_composed: Bool }

fn Flourish.applied_to(self, name: Name) -> Text {
  added = @ornaments.map(ornament => match ornament {
    :sign(number) => signs[Int(number) % signs.size]
    :accent(code) => Char.of(u32(code)) else panic("that's a char")
  })

  letters = name.char_list()
  at = 1 + Int(@at) % letters.size
  typed = Text.from_chars(letters[..at] + added + letters[at..])
  if @is_composed { unicode.nfc(typed) } else { unicode.nfd(typed) }
}

type Slip = spacing(Spacing) | flourish(Flourish)

// Types each name properly the first time, and with the next of its slips after that.
type Typist { slips: List<Slip>, known: Set<Text> = Set() }

fn Typist.retype(edit self, edit name: Name) {
  if @known.add(name) { return }

  slip = @slips.pop() else return
  name = match slip {
    :spacing(spacing) => spacing.applied_to(name)
    :flourish(flourish) => flourish.applied_to(name)
  }
}

fn Typist.retype_party(edit self, edit party: Party) {
  match edit party {
    :person(name) | :company(name) => @retype(edit name)
  }
}

fn retype_parties(edit book: Book, slips: [Slip]) {
  var typist = Typist { slips }
  for edit entry in book.bookings {
    if edit entry.guest is some(name) { typist.retype(edit name) }
    if edit entry.paid_by is some(party) { typist.retype_party(edit party) }
  }

  for edit agreement in book.agreements { typist.retype_party(edit agreement.signed_by) }
}

fn retype_rooms(edit book: Book, slips: [Slip]) {
  var typist = Typist { slips }
  for edit entry in book.bookings {
    typist.retype(edit entry.room)
    for edit change in entry.room_changes { typist.retype(edit change.room) }
  }
}

test "case and spacing in any name change nothing" (motel: Motel, spacings: List<Spacing>) {
  slips = spacings.map(it => Slip.spacing(it))
  var book = motel.book()
  retype_parties(edit book, slips)
  retype_rooms(edit book, slips)
  expect motel.account(book) == motel.account(motel.book())
}

test "punctuation and accents in a party's name change nothing" (
  motel: Motel,
  flourishes: List<Flourish>,
) {
  var book = motel.book()
  retype_parties(edit book, flourishes.map(it => Slip.flourish(it)))
  expect motel.account(book) == motel.account(motel.book())
}
