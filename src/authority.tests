import ./helpers/samples { day }

test "a night is taxed at the rate of its own date" {
  town = Authority {
    name: "Town",
    percent: 6,
    rate_changes: [
      RateChange { on: day(20), percent: 8, per_night: 1.50 },
      RateChange { on: day(10), percent: 7 },
    ],
    filing: :monthly,
  }

  rates = [9, 10, 19, 20].map(number => town.rate_on(day(number)))
  expect rates.map(rate => (rate.percent, rate.per_night)) == [(6, 0), (7, 0), (7, 0), (8, 1.50)]
}
