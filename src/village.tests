import ./helpers { march }

test "the audience is the largest of the day's markets and fairs" {
  village = Village {
    name: "Rampur",
    waiting_days: 0,
    markets: [Market { day: :monday, audience: 300 }, Market { day: :sunday, audience: 200 }],
    fairs: [Fair { date: march(8), audience: 100 }, Fair { date: march(7), audience: 900 }],
  }

  audiences = [1, 2, 7, 8, 14].map(day => village.audience_on(march(day)))
  expect audiences == [300, 0, 900, 300, 200]
}

test "the whole waiting period has to pass between two shows" {
  village = Village { name: "Rampur", waiting_days: 7 }
  expect village.is_too_soon(march(1), march(8)) and village.is_too_soon(march(8), march(1))
  expect not village.is_too_soon(march(1), march(9)) and not village.is_too_soon(march(9), march(1))
}

test "shows clash in any order, unless both are over" {
  village = Village { name: "Rampur", waiting_days: 7 }
  shows = [march(20), march(1), march(14)]
  expect village.has_clash(shows, march(20)) and not village.has_clash(shows, march(21))
  expect village.has_clash([march(5), march(5)], march(1)) and not village.has_clash([], march(1))
}
