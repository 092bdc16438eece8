import ./samples { between, march }

test "the period is the log's, unless an end is given" {
  dates = [march(2), march(9)]
  expect Period.choose(dates, none, none) == between(2, 9)
  expect Period.choose(dates, march(9), none) == between(9, 9)
  expect Period.choose(dates, none, march(12)) == between(2, 12)
  expect Period.choose(dates, march(10), none) is none
}
