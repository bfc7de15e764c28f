test "a round trip gives the range, less the time that the reply was held" {
  fix = Fix.from_round_trip(asked: 10 * second, hold: 2 * second, heard: 16 * second)
  expect fix
    == Fix { taken: 13 * second, travel: Travel { shortest: 1_999_999, longest: 2_000_001 } }
}

test "a metre and a half a second adds a millisecond a second on each side" {
  fix = Fix { taken: 5 * second, travel: Travel { shortest: 2 * second, longest: 2 * second } }
  expect fix.travel_until(5 * second, 1000) == fix.travel
  expect fix.travel_until(65 * second, 1000) == Travel { shortest: 1_940_000, longest: 2_060_000 }
  expect fix.travel_until(65 * second, 0) == fix.travel
}

test "after a year the ship could be right above the instrument" {
  fix = Fix.from_round_trip(asked: 0, hold: 0, heard: 0)
  year = 365 * 86_400 * second
  expect fix.travel_until(year, 10_000) == Travel { shortest: 0, longest: year / 100 + 1 }
}

test "an instrument that hasn't been measured could be anywhere within reach" {
  expect Fix.within_reach(7, 5 * second).travel_until(7, 1000)
    == Travel { shortest: 0, longest: 5 * second + 1 }
}
