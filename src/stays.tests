import ./nights as all_nights
import ./book { RoomChange }
import ./helpers/motels { Motel, last_offset }
import ./helpers/samples { account, acme_booking, book_for, booking, day, total_tax, town }

fn Stay.describe(self) -> Text {
  start = day(0).day_number()
  "{@holder.name()} {@first - start}-{@last - start}"
}

// Each stay, with its first and last night.
fn stays_in(bookings: [Booking]) -> List<Text> {
  find(bookings, [], all_nights.list(bookings, day(99))).stays.map(stay => stay.describe())
}

// The stays that the last booking's last night is part of.
fn stays_of_last_night(bookings: [Booking]) -> List<Text> {
  occupancy = find(bookings, [], all_nights.list(bookings, day(99)))
  positions = occupancy.stays_of_night.last() else panic("there's a night")
  positions.map(position => occupancy.stays[position].describe()).sorted()
}

test "renewals and room changes don't break a stay" {
  moved = Booking {
    ..booking("Ann", "4", 8, 15),
    room_changes: [RoomChange { on: day(9), room: "7" }],
  }

  expect stays_in([booking("Ann", "2", 15, 22), moved, booking("Ann", "4", 1, 8)]) == ["Ann 1-21"]
}

test "keeping the old room for a night while moving doesn't break a stay" {
  expect stays_in([booking("Ann", "4", 1, 11), booking("Ann", "7", 10, 21)])
    == ["Ann 1-20", "Ann 10-10"]
}

test "a night away breaks a stay" {
  expect stays_in([booking("Ann", "4", 1, 8), booking("Ann", "4", 9, 15)])
    == ["Ann 1-7", "Ann 9-14"]
}

test "a guest who comes back after a night away is taxed from the start" {
  book = book_for(town, [booking("Ann", "4", 1, 21), booking("Ann", "4", 22, 27)])
  expect total_tax(account(book)) == 60
}

test "the next guest in a room starts afresh, even if the same person pays" {
  bookings = [booking("Ann", "4", 1, 8), booking("Bob", "4", 8, 15)]
  expect stays_in(bookings.map(each_one => Booking { ..each_one, paid_by: :person("Mom") }))
    == ["Ann 1-7", "Bob 8-14"]
}

test "a company's stay goes on through new occupants, new rooms and empty nights" {
  empty = Booking { ..acme_booking("Ann", "4", 8, 10), guest: none }
  expect stays_in([acme_booking("Ann", "4", 1, 8), empty, acme_booking("Bob", "7", 10, 15)])
    == ["Ann 1-7", "Acme 1-14", "Bob 10-14"]
}

test "a guest's stay goes on when the company stops paying" {
  expect stays_in([acme_booking("Ann", "4", 1, 8), booking("Ann", "4", 8, 15)])
    == ["Ann 1-14", "Acme 1-7"]
}

test "a company's extra room doesn't share the long stay of its first" {
  expect stays_of_last_night([acme_booking("Ann", "4", 1, 41), acme_booking("Bob", "1", 20, 25)])
    == ["Acme 20-24", "Bob 20-24"]
}

test "a company's long stay keeps its guest, or else its room" {
  expect stays_of_last_night([
    acme_booking("Ann", "4", 1, 9),
    acme_booking("Bob", "4", 9, 10),
    acme_booking("Ann", "7", 9, 10),
  ]) == ["Acme 1-9", "Ann 1-9"]

  expect stays_of_last_night([
    acme_booking("Ann", "4", 1, 9),
    acme_booking("Bob", "1", 9, 10),
    acme_booking("Cy", "4", 9, 10),
  ]) == ["Acme 1-9", "Cy 9-9"]
}

test "a company's empty room keeps its long stay when it moves" {
  empty = Booking {
    ..acme_booking("Ann", "4", 1, 10),
    guest: none,
    room_changes: [RoomChange { on: day(9), room: "7" }],
  }

  expect stays_of_last_night([acme_booking("Bob", "4", 9, 10), empty]) == ["Acme 1-9"]
}

test "when a company gives up its first room, the other carries on the long stay" {
  expect stays_of_last_night([acme_booking("Ann", "4", 1, 21), acme_booking("Bob", "7", 15, 41)])
    == ["Acme 1-40", "Bob 15-40"]
}

test "moving every guest to a new room every night changes no stay" (motel: Motel) {
  book = motel.book()
  var moved = copy book
  for index, edit booking in moved.bookings {
    dates = booking.check_in.through(booking.last_night() else motel.date(last_offset))
    booking.room_changes = dates[1..].map(on => RoomChange { on, room: "{index} {on}" })
  }

  expect Set.of(motel.account(moved).stays) == Set.of(motel.account(book).stays)
}
