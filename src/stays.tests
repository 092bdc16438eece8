import ./samples { at, span }

// Each event's line number is its time.
fn events(seconds: [Int]) -> List<Event> {
  seconds.map(second => Event { time: at(second), line: second })
}

test "each deposit is paired with the next pickup" {
  expect pair(events([1, 5]), events([3])) == [span(1, 3), Span { from: at(5), to: far_ahead }]
  expect pair([], []).is_empty()
}

test "a history that begins with a pickup had a parcel from before the log" {
  expect pair(events([5]), events([3]))
    == [Span { from: long_ago, to: at(3) }, Span { from: at(5), to: far_ahead }]
}

test "a second parcel in a compartment is rejected" {
  expect pair(events([1, 2]), events([3, 4])) fails :two_parcels(Event { line: 2, .. })
  expect pair(events([1, 1]), events([3])) fails :two_parcels(Event { line: 1, .. })
  expect pair(events([2, 3]), events([1])) fails :two_parcels(Event { line: 3, .. })
}

test "a pickup from a compartment that's known to be empty is rejected" {
  expect pair(events([1, 9]), events([2, 3])) fails :nothing_to_pick_up(Event { line: 3, .. })
  expect pair([], events([2, 3])) fails :nothing_to_pick_up(Event { line: 3, .. })
}

test "events at the same instant are taken in the order that's possible" {
  expect pair(events([1, 2]), events([2])).size == 2
  expect pair(events([1, 5]), events([1]))[0] == span(1, 1)
  expect pair(events([1]), events([1, 5]))[0] == Span { from: long_ago, to: at(1) }
}
