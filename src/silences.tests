import ./samples { between, march }

test "a silent week inside the period is suspect" {
  dates = [march(1), march(8), march(16), march(31)]
  expect of_whole_log(between(1, 8), dates, Set()) == []
  expect of_whole_log(between(1, 20), dates, Set()) == [:between(between(8, 16))]
  expect of_whole_log(between(1, 31), dates, Set())
    == [:between(between(8, 16)), :between(between(16, 31))]
  expect of_whole_log(between(25, 31), dates, Set()) == []
}

test "only the period's own days after the log's end make a silence" {
  dates = [march(1), march(10)]
  expect of_whole_log(between(20, 25), dates, Set()) == []
  expect of_whole_log(between(20, 26), dates, Set()) == [:after_last_event(march(10))]
  expect of_whole_log(between(1, 17), dates, Set())
    == [:between(between(1, 10)), :after_last_event(march(10))]
}

test "closed dates don't count toward the seven, which needn't be in a row" {
  dates = [march(1), march(10)]
  expect of_whole_log(between(1, 10), dates, Set.of([march(1), march(5), march(10)]))
    == [:between(between(1, 10))]
  expect of_whole_log(between(1, 10), dates, Set.of([march(5), march(7)])) == []
  expect of_whole_log(between(10, 18), dates, Set.of([march(12)])) == [:after_last_event(march(10))]
  expect of_whole_log(between(10, 17), dates, Set.of([march(12)])) == []
}
