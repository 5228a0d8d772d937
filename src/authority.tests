import ./samples { day }

test "a night is taxed at the rate of its own date" {
  town = Authority {
    name: "Town",
    percent: 6,
    rate_changes: [
      RateChange { on: day(20), percent: 8, per_night: 1.50 },
      RateChange { on: day(10), percent: 7 },
    ],
    filing: :monthly,
  }

  expect [9, 10, 19, 20].map(number => town.tax_on(day(number), 100)) == [6, 7, 7, 9.50]
}
