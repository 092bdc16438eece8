import tzdata

fn at(text: Str) -> Moment { time.parse("2026-03-{text}:00Z") else panic("that's a time") }

fn march(first: Int, last: Int, local: zone.Zone = zone.Zone.new_utc()) -> List<Day> {
  calendar(
    time.Date { year: 2026, month: 3, day: first },
    time.Date { year: 2026, month: 3, day: last },
    local,
  )
}

fn full_days(from: Str, to: Str) -> List<Bool> {
  observe(march(2, 5), [], [Span { from: at(from), to: at(to) }]).map(day => day.is_full)
}

test "deposits are counted by day, and quiet days count as zero" {
  deposits = [at("01T23:59"), at("02T00:00"), at("02T23:59"), at("04T00:00"), at("05T00:00")]
  expect observe(march(2, 4), deposits, []).map(day => (day.weekday, Int(day.deposits)))
    == [(0, 2), (1, 0), (2, 1)]
}

test "a day is full if the size was unavailable for any part of it" {
  expect full_days("03T10:00", "03T10:01") == [false, true, false, false]
  expect full_days("02T23:59", "04T00:01") == [true, true, true, false]
  expect full_days("03T00:00", "04T00:00") == [false, true, false, false]
}

test "delivery weekdays are those with a deposit of any size in the period, or else all seven" {
  deposits: List<List<Moment>> = [[at("01T23:59"), at("10T00:00")], [], [at("05T23:59")]]
  expect delivery_weekdays(march(2, 15), deposits) == [1, 3]
  expect delivery_weekdays(march(6, 9), deposits) == all_weekdays
}

test "days follow the local clock when it changes" {
  paris = tzdata.load("Europe/Paris") else panic("that's a zone")
  date = time.Date { year: 2026, month: 3, day: 29 }
  expect march(29, 29, paris)
    == [Day { date, weekday: 6, span: Span { from: at("28T23:00"), to: at("29T22:00") } }]
}

// At midnight on 4 April, these clocks go back to 23:00.
test "a day that shows 23:59 twice has its last minute at the second" {
  santiago = tzdata.load("America/Santiago") else panic("that's a zone")
  first = time.parse("2026-04-04T23:59:59-03:00") else panic("that's a time")
  expect round_up_last_minute(first, santiago) == first
  expect round_up_last_minute(first + 1h, santiago) == first + 1h + 1s
}
