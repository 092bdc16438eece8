// Short ways to write the values that several modules' tests need.
import time { Date }
import ./days { Observation }
import ./period { Period }
import ./spans { Span }

pub fn at(second: Int) -> Moment { Moment.from_seconds(second) }

pub fn span(from: Int, to: Int) -> Span { Span { from: at(from), to: at(to) } }

pub fn march(day: Int) -> Date { Date { year: 2026, month: 3, day } }

pub fn between(first: Int, last: Int) -> Period {
  Period { first: march(first), last: march(last) }
}

// Reads daily deposits from a Monday on, such as "3 5+ 0". A plus marks a day that filled.
pub fn observations(counts: Str) -> List<Observation> {
  var read = List<Observation>()
  for word in counts.words() {
    deposits = word.trim_suffix("+").to_int() else panic("that's a count")
    read.push(Observation { weekday: read.size % 7, deposits, is_full: word.ends_with("+") })
  }

  read
}
