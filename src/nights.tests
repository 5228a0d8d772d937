import ./book { RoomChange }
import ./helpers/samples { booking, day }

fn rents(entry: Booking, as_of: Int) -> List<Amount> {
  list([entry], day(as_of)).map(night => night.rent)
}

test "the day of check-out isn't a night, and nor are days to come" {
  bookings = [booking("Ann", "4", 1, 3), booking("Bob", "4", 3, 9), booking("Cy", "5", 20, 22)]
  expect list(bookings, day(4)).map(night => (night.booking, night.date))
    == [(0, day(1)), (0, day(2)), (1, day(3)), (1, day(4))]
}

test "a guest who is still here has every night so far" {
  expect rents(booking("Ann", "4", 1, none), 40).size == 40
}

test "weekly and total rents are shared to the cent" {
  expect rents(booking("Ann", "4", 1, 9, :weekly(300)), 99)
    == [42.86, 42.86, 42.86, 42.86, 42.86, 42.85, 42.85, 42.86]

  three_nights = booking("Ann", "4", 1, 4, :total(100))
  expect rents(three_nights, 99) == [33.34, 33.33, 33.33]
  expect rents(three_nights, 2) == [33.34, 33.33]
}

test "a room change frees the old room, and takes the new one" {
  room_changes: List<RoomChange> = [
    RoomChange { on: day(4), room: "6" },
    RoomChange { on: day(2), room: "5" },
  ]

  ann = Booking { ..booking("Ann", "4", 1, 5), room_changes }
  expect list([ann, booking("Bob", "4", 2, 3)], day(9)).map(night => night.room)
    == ["4", "5", "5", "6", "4"]

  expect list([ann, booking("Bob", "5", 3, 9)], day(9)) fails Mistake {
    entry: :booking(1),
    problem: :room_taken("5", _, 0),
  }
}
