// Helpers that several modules' tests share.
import time { Date }

// Counts from the start of 2027, so day(1) is January 1 and day(32) is February 1.
pub fn day(number: Int) -> Date {
  Date { year: 2027, month: 1, day: 1 }.plus_days(number - 1) else panic("that's a date")
}
