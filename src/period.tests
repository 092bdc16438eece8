fn march(day: Int) -> Date { Date { year: 2026, month: 3, day } }

fn between(first: Int, last: Int) -> Period { Period { first: march(first), last: march(last) } }

test "the period is the log's, unless an end is given" {
  dates = [march(2), march(9)]
  expect Period.choose(dates, none, none) == between(2, 9)
  expect Period.choose(dates, march(9), none) == between(9, 9)
  expect Period.choose(dates, none, march(12)) == between(2, 12)
  expect Period.choose(dates, march(10), none) is none
}

test "a silent week inside the period is suspect" {
  dates = [march(1), march(8), march(16), march(31)]
  expect between(1, 8).suspect_silences(dates, Set()) == []
  expect between(1, 20).suspect_silences(dates, Set()) == [:between(between(8, 16))]
  expect between(1, 31).suspect_silences(dates, Set())
    == [:between(between(8, 16)), :between(between(16, 31))]
  expect between(25, 31).suspect_silences(dates, Set()) == []
}

test "only the period's own days after the log's end make a silence" {
  dates = [march(1), march(10)]
  expect between(20, 25).suspect_silences(dates, Set()) == []
  expect between(20, 26).suspect_silences(dates, Set()) == [:after_log(march(10))]
  expect between(1, 17).suspect_silences(dates, Set())
    == [:between(between(1, 10)), :after_log(march(10))]
}

test "closed dates don't count toward the seven, which needn't be in a row" {
  dates = [march(1), march(10)]
  expect between(1, 10).suspect_silences(dates, Set.of([march(1), march(5), march(10)]))
    == [:between(between(1, 10))]
  expect between(1, 10).suspect_silences(dates, Set.of([march(5), march(7)])) == []
  expect between(10, 18).suspect_silences(dates, Set.of([march(12)])) == [:after_log(march(10))]
  expect between(10, 17).suspect_silences(dates, Set.of([march(12)])) == []
}
