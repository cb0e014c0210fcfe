fn used(charges: [(Flights, Limit)]) -> Life {
  Life.used_by(charges.map(((flights, limit)) => Charge { rating: "any", flights, limit }))
}

test "a new part has its whole limit left" {
  expect "{used([])}" == "0/1"
  expect used([]).flights_left(20_000) == 20_000
  expect used([]).flights_left(Int.max_value()) == Int.max_value()
}

test "harder service uses life faster, and what's left is rounded down" {
  life = used([(5_000, 20_000), (5_000, 15_000)])
  expect "{life}" == "7/12"
  expect life.flights_left(20_000) == 8_333
  expect life.flights_left(15_000) == 6_250
  expect life.flights_left(2) == 0
}

test "ten tenths are exactly one life" {
  life = used(List<(Flights, Limit)>.filled(10, (1, 10)))
  expect "{life}" == "1/1"
  expect life.flights_left(1_000_000) == 0 and not life.is_overrun()
}

test "a part that was flown past its life has nothing left" {
  life = used([(11, 10)])
  expect "{life}" == "11/10"
  expect life.flights_left(10) == 0 and life.is_overrun()
}

test "limits with no common factor outgrow an Int, and stay exact" {
  life = used([(1, 10_007), (1, 10_009), (1, 10_037), (1, 10_039), (1, 10_061)])
  expect "{life.denominator}" == "101538353409718995449"
  expect life.flights_left(10_007) == 10_002
}

test "the order of the charges doesn't matter" (charges: List<Charge>) {
  expect Life.used_by(charges) == Life.used_by(charges.reversed())
}
