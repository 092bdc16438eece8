import ./samples { at, span }

test "spans that overlap or touch are merged, in any order" {
  expect merge([span(8, 9), span(3, 5), span(1, 3), span(7, 7), span(2, 4)])
    == [span(1, 5), span(8, 9)]
  expect merge([span(1, 9), span(2, 3), span(5, 6)]) == [span(1, 9)]
  expect merge([]).is_empty()
}

test "a span has its start, and not its end" {
  expect [0, 1, 2, 3].map(second => find([span(1, 3)], at(second)) is not none)
    == [false, true, true, false]
}

test "a stretch is covered only if no gap falls in it" {
  merged = merge([span(1, 3), span(3, 5), span(6, 9)])
  expect covers_all(merged, span(1, 5)) and covers_all(merged, span(7, 8))
  expect not covers_all(merged, each(span(0, 5), span(1, 6), span(1, 9), span(9, 10)))
}
