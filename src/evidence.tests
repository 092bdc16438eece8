import ./samples { observations }

// Returns the first letter of each weekday's basis, at the first site.
fn bases(counts: [Str]) -> Text {
  sites = counts.map(site => Week.of(observations(site)))
  weekdays = Weekdays.of(sites)
  all_weekdays.map(weekday => "{weekdays.basis(sites[0], weekday).name[..1]}").join("")
}

test "days are summed by weekday" {
  week = Week.of(observations("3 4+ 0 0 0 0 0 5 4+"))
  expect week.cells[0] == Cell { open_days: 2, open_deposits: 8 }
  expect week.cells[1].day_count() == 2 and week.cells[1].deposits() == 8
}

test "a weekday that always filled is known only through other sites" {
  expect bases(["5+ 3 3 3 3 3 3"]) == "uffffff"
  expect bases(["5+ 3 3 3 3 3 3", "4 2+ 2+ 2+ 2+ 2+ 2+"]) == "uffffff"
  expect bases(["5+ 3 3 3 3 3 3", "4 2 2+ 2+ 2+ 2+ 2+"]) == "fffffff"
}

test "weekdays are linked through a chain of sites" {
  expect bases(["1+ 1+ 1+ 1", "1+ 1+ 1 1", "1 1", "1+ 1 1"]) == "ffffuuu"
}

test "a site that always filled borrows nothing from the others" {
  expect bases(["5+ 5+ 5+ 5+ 5+ 5+ 5+", "1 1 1 1 1 1 1"]) == "uuuuuuu"
}

test "a weekday without deliveries has a rate of zero" {
  expect bases(["3 3 3 3 3 3 0"]) == "ffffffz"
  expect bases(["3 3 3 3 3 3 0+"]) == "ffffffu"
  expect bases(["3 3 3 3 3 3 0+", "1 1 1 1 1 1 0"]) == "ffffffz"
  expect bases(["3 3 3 3 3 3 0+", "0 0 0 0 0 0 0"]) == "ffffffu"
}

test "a site without deposits has a rate of zero, if it had room on a day with deliveries" {
  expect bases(["0 0+ 0+ 0+ 0+ 0+ 0+", "1 1 1 1 1 1 0"]) == "zzzzzzz"
  expect bases(["0+ 0+ 0+ 0+ 0+ 0+ 0", "1 1 1 1 1 1 0"]) == "uuuuuuz"
}
