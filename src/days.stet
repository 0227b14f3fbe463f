// Runs and sets of whole days.
import time { Date }

pub type Day = time.DayNumber

// No source can name these two days, so as bounds they mean that no bound is known.
pub const long_ago: Day = -719_528
pub const far_future: Day = 2_932_896

// Both ends are included.
pub data Span { first: Day, last: Day } where first <= last

pub const all_time = Span { first: long_ago, last: far_future }

pub spec fn Span.has(self, day: Int) -> Bool { @first <= day <= @last }

pub spec fn Span.covers(self, other: Span) -> Bool { @has(other.first) and @has(other.last) }

// These are the span's ends as a reader sees them, with none for a bound that isn't known.
pub spec fn Span.is_shown_by(self, earliest: Date?, latest: Date?) -> Bool {
  (if earliest is some(date) { long_ago < @first == date.day_number() } else { @first == long_ago })
    and (if latest is some(date) {
      far_future > @last == date.day_number()
    } else {
      @last == far_future
    })
}

pub fn Span.dates(self) -> (Date?, Date?) {
  claim @is_shown_by(result.0, result.1)

  (
    if @first == long_ago { none } else { Date.from_day_number(@first) },
    if @last == far_future { none } else { Date.from_day_number(@last) },
  )
}

pub fn Span.shared_with(self, other: Span) -> Span? {
  (first, last) = (max(@first, other.first), min(@last, other.last))
  if first <= last { Span { first, last } } else { none }
}

// Any set of days. Its spans are in no order, and may overlap.
pub data DaySet { spans: List<Span> }

pub spec fn DaySet.has(self, day: Int) -> Bool {
  any span in @spans { span.has(day) }
}

// Some day in the set, or none if it's empty.
pub fn DaySet.any_day(self) -> Day? {
  claim if result is some(day) {
    @has(day)
  } else {
    every day: Day { not @has(day) }
  }

  @spans.first()?.first
}

// Whether it has a day from `first` to `last`, which may be an empty range.
pub fn DaySet.has_any(self, first: Int, last: Int) -> Bool {
  claim every day: Day {
    if first <= day <= last and @has(day) { result }
  }

  claim if result {
    any day: Day { first <= day <= last and @has(day) }
  }

  @spans.any(span => max(span.first, first) <= min(span.last, last))
}

fn DaySet.without_span(self, gap: Span) -> DaySet {
  claim every day: Day { result.has(day) == (@has(day) and not gap.has(day)) }

  var left = DaySet { spans: [] }
  for span in @spans {
    if span.first < gap.first {
      left.spans.push(Span { first: span.first, last: min(span.last, gap.first - 1) })
    }

    if span.last > gap.last {
      left.spans.push(Span { first: max(span.first, gap.last + 1), last: span.last })
    }
  }

  left
}

pub fn DaySet.without(self, other: DaySet) -> DaySet {
  claim every day: Day { result.has(day) == (@has(day) and not other.has(day)) }

  var left = self
  for gap in other.spans { left = left.without_span(gap) }

  left
}

pub fn DaySet.shared_with(self, other: DaySet) -> DaySet {
  claim every day: Day { result.has(day) == (@has(day) and other.has(day)) }

  @without(@without(other))
}
