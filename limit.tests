fn speeds(limit: Limit) -> Text {
  slowest = limit.slowest.reduced()
  fastest = limit.fastest.reduced()
  "{slowest.numerator}/{slowest.denominator} to {fastest.numerator}/{fastest.denominator}"
}

expect speeds(Limit.ppm(0)) == "1/1 to 1/1"
expect speeds(Limit.ppm(100)) == "9999/10000 to 10001/10000"
expect speeds(Limit.ppb(1)) == "999999999/1000000000 to 1000000001/1000000000"
expect speeds(Limit.ppm(100_000, source_hz: 10, target_hz: 1_000)) == "90/1 to 110/1"
expect speeds(Limit.ppm(100_000).reversed()) == "10/11 to 10/9"
expect speeds(Limit.ppm(100_000).chain(Limit.ppm(500_000))) == "9/20 to 33/20"
expect speeds(Limit.ppm(500_000, Int.max_value(), Int.max_value())) == "1/2 to 3/2"

test "two tolerances allow one clock to be slow while the other is fast" {
  expect speeds(Limit.each_ppm(100_000, 200_000)) == "8/11 to 4/3"
  expect speeds(Limit.each_ppm(100_000, 200_000, source_hz: 2, target_hz: 10)) == "40/11 to 20/3"
}

test "limits intersect in the speeds that both allow" {
  tenth = Limit.ppm(100_000)
  expect tenth.intersect(tenth.reversed()).map(speeds) == "10/11 to 11/10"
  expect tenth.intersect(Limit.ppm(0, 10, 11)).map(speeds) == "11/10 to 11/10"
  expect tenth.intersect(Limit.ppm(0, 10, 12)) is none
}

test "a limit is within another only if both of its ends are" {
  expect Limit.ppm(5).is_within(Limit.ppm(5)) and Limit.ppm(5).is_within(Limit.ppm(6))
  expect not Limit.ppm(5).is_within(Limit.ppm(5).reversed())
  expect not Limit.ppm(5).reversed().is_within(Limit.ppm(5))
}
