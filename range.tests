const teens = Range { earliest: 13, latest: 19 }

expect teens.compare(Range.exactly(20)) == :before
expect teens.compare(Range.exactly(12)) == :after
expect "{teens}" == "13..=19"

test "ranges that share even one tick aren't ordered" {
  expect teens.compare(Range { earliest: 19, latest: 30 }) == :too_close
  expect teens.compare(Range { earliest: 0, latest: 13 }) == :too_close
  expect teens.compare(Range { earliest: 0, latest: 30 }) == :too_close
  expect Range.exactly(5).compare(Range.exactly(5)) == :too_close
}
