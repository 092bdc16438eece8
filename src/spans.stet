// Stretches of time, and sets of them.

// The time from `from` up to `to`, without `to` itself.
pub data Span { from: Moment, to: Moment }

pub spec fn Span.has(self, time: Moment) -> Bool { @from <= time < @to }

// These stand for "before the log began" and "after it ended". No timestamp reaches either.
pub const long_ago = Moment.from_seconds(-500_000_000_000)
pub const far_ahead = Moment.from_seconds(500_000_000_000)

pub spec fn covers(spans: [Span], time: Moment) -> Bool {
  any span in spans { span.from <= time < span.to }
}

// No span begins until all the earlier ones have ended.
pub spec fn are_in_turn(spans: [Span]) -> Bool {
  every later in 0..spans.size {
    every earlier in 0..later { spans[earlier].to <= spans[later].from }
  }
}

// Returns the times that are in both lists.
pub fn intersect(a: [Span], b: [Span]) -> List<Span> {
  proved require are_in_turn(a), are_in_turn(b)
  claim are_in_turn(result), every span in result { span.from < span.to }
  claim every time: Moment {
    covers(result, time) == (covers(a, time) and covers(b, time))
  }

  var both = List<Span>(), i = 0, j = 0
  while i < a.size and j < b.size {
    invariant every span in both {
      every x in i..a.size {
        every y in j..b.size { span.to <= max(a[x].from, b[y].from) }
      }
    }

    invariant every time: Moment {
      if covers(both, time) { covers(a, time) and covers(b, time) }
    }

    invariant every time: Moment {
      every x in 0..a.size {
        every y in 0..b.size {
          if (x < i or y < j) and a[x].from <= time < a[x].to and b[y].from <= time < b[y].to {
            covers(both, time)
          }
        }
      }
    }

    from = max(a[i].from, b[j].from)
    to = min(a[i].to, b[j].to)
    if from < to { both.push(Span { from, to }) }
    if a[i].to <= b[j].to { i += 1 } else { j += 1 }
  }

  both
}

// The spans are in order, none is empty, and there's a gap between each and the next.
pub spec fn are_apart(spans: [Span]) -> Bool {
  (every span in spans { span.from < span.to }) and every later in 0..spans.size {
    every earlier in 0..later { spans[earlier].to < spans[later].from }
  }
}

// Returns the times that are in any of the spans, which may overlap or touch, in any order.
pub fn merge(spans: [Span]) -> List<Span> {
  claim are_apart(result)
  claim every time: Moment { covers(result, time) == covers(spans, time) }

  sorted = spans.sorted_by(span => span.from)
  var merged = List<Span>()
  for at, span in sorted {
    invariant every done in merged {
      every i in at..sorted.size { done.from <= sorted[i].from }
    }

    invariant every time: Moment { covers(merged, time) == covers(sorted[..at], time) }

    if span.to <= span.from { continue }
    if edit merged.last() is some(last) and span.from <= last.to {
      last.to = max(last.to, span.to)
    } else {
      merged.push(span)
    }
  }

  merged
}

// Returns the times that are in either list.
pub fn union(a: [Span], b: [Span]) -> List<Span> {
  claim are_apart(result)
  claim every time: Moment { covers(result, time) == (covers(a, time) or covers(b, time)) }

  merge(a + b)
}

// Returns the span that `time` is in.
pub fn find(spans: [Span], time: Moment) -> Span? {
  proved require are_apart(spans)
  claim (result is not none) == covers(spans, time)
  claim if result is some(span) { spans.has(span) and span.has(time) }

  next = try spans.get(spans.partition_point(span => span.to <= time))
  if next.from <= time { next } else { none }
}

pub fn covers_all(spans: [Span], whole: Span) -> Bool {
  proved require are_apart(spans), whole.from < whole.to
  claim result == every time: Moment {
    if whole.has(time) { covers(spans, time) }
  }

  find(spans, whole.from) is some(span) and whole.to <= span.to
}
